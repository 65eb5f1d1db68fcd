// What the viewer finds when she comes to a search: as she begins it, after a reload or another
// bowl, and when Back or Forward brings this page out of the browser's cache with all its vars.
import ./diary
import ./game
import ./kiln
import ./lens
import ./parts { Part }
import ./replay

// Another page of the tab may have changed her search while this one was cached. Nothing that was
// shown or asked about the old search may linger, so the table is cleared before it's taken up.
task follow_other_pages {
  restart on diary.outside_changes

  game.ask_to_start_over.stop()
  replay.clear()
  lens.reset(kiln.ware.radius)
  take_up_search.restart()
}

task take_up_search {
  run while game.search is not none

  if diary.has_picked { replay.finish() } else { await drop_lens_on_pin() }

  // If no other page has changed her search, Back and Forward leave the lens where it was. They
  // still give her the whole verdict, as a reload does.
  loop {
    await Window.wait_for(["pageshow"])
    if diary.has_picked { replay.finish() }
  }
}

fn drop_lens_on_pin() {
  place = game.pin_place else return
  Part.bowl.focus()

  // How close the lens drops depends on the canvas, which may have only just appeared.
  await until lens.is_measured
  lens.drop_onto(place)
}
