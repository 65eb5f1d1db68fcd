// What the viewer reads during her search.
import icons { Icon }
import ../rules/search { Event, Search }
import ../state/game
import ../state/parts { Part }
import ../state/replay
import ./welcome { Lesson, Tee }

table headline(latest: Event) -> Str {
  :dropped             => "Among the finest cracks"
  :went_along          => "Still the same crack"
  :reached_rim         => "This end meets the rim"
  :went_older(_)       => "Older!"
  :crossed             => "Through a junction"
  :chose_younger(_, _) => "That one is younger"
  :chose_apart(_)      => "That one doesn’t meet yours"
  :leapt               => "A new thread"
  :took_hint           => "Here is your whole crack"
  :stepped_back        => "A step back"
}

table advice(latest: Event) -> Str {
  :dropped             => "Follow the crack under the red pin until it stops, and tap the crack that stopped it."
  :went_along          => "Keep going, past the cracks that stop against yours, to where yours stops."
  :reached_rim         => "What about the other end? Only the first crack meets the rim at both."
  :went_older(_)       => "Now find where this one stops. Older cracks tend to run further, so zoom out."
  :crossed             => "Only the T can tell you which way in time you went. Go on from here, or step back."
  :chose_younger(_, _) => "It stops against yours, at the red ring. Look for a T where yours is the one that stops."
  :chose_apart(_)      => "No junction joins the two, so your pin stays put."
  :leapt               => "Follow this crack to its ends, and see what stops it."
  :took_hint           => "Look inside the two blue rings. Any crack that stops it there is older."
  :stepped_back        => "Your thread and your pin are as they were. Take another look at the Ts."
}

pub view Guide(search: Search) {
  <section class="guide">
    <div class="note" class.wrong={search.latest is :chose_younger(_, _)} role="status">
      <h2>{headline(search.latest)}</h2>
      <p>
        {advice(search.latest)}
        if search.latest is :chose_apart(_) {
          " "
          <button
            class="link"
            on.click={
              game.leap()
              return_keys()
            }
          >
            "Start a new thread there"
          </button>
        }
      </p>
    </div>
    <Score search={search}/>
    <div class="pair">
      // It keeps the focus while it can, so that Enter repeats it.
      <button
        id={Part.step_back.id}
        disabled={not search.can_step_back()}
        on.click={
          game.step_back()
          if game.search?.can_step_back() != true { return_keys() }
        }
      >
        <Icon name={icons.undo_2}/>"Step back"
      </button>
      <button
        on.click={
          game.return_to_pin()
          return_keys()
        }
      >
        <Icon name={icons.locate_fixed}/>"Find my pin"
      </button>
      if not search.is_by_eye() {
        <button
          on.click={
            game.take_hint()
            return_keys()
          }
        >
          <Icon name={icons.lightbulb}/>"Hint"
        </button>
      }
    </div>
    <div class="reminders">
      <Lesson/>
      <p class="aside">
        "Drag to pan, and scroll to zoom. Or use the arrow keys, + and −, with Enter to choose."
      </p>
    </div>
    <div class="finish">
      // A phone has no room for the reminders, so it shows just their picture here.
      <Tee/>
      <p class="aside goal">"Only the first crack meets the rim at both ends."</p>
      // On a phone this takes the place of the welcome's buttons, which may get a second tap.
      <button class="primary" disabled={search.latest == :dropped} on.click={game.make_pick()}>
        <Icon name={icons.flame}/>"My pin is on the first crack"
      </button>
    </div>
  </section>
}

// The arrow keys should go on panning after she has pressed a button.
fn return_keys() { Part.bowl.focus() }

pub view Score(search: Search) {
  <dl class="score">
    <div><dt>"Junctions"</dt><dd>"{search.junction_count()}"</dd></div>
    if search.is_by_eye() {
      if replay.has_shown_first {
        <div><dt>"Misread"</dt><dd>"{search.thread.misreadings().size}"</dd></div>
      }
      <div><dt>"Search"</dt><dd>"By eye"</dd></div>
    } else {
      <div><dt>"Misread"</dt><dd>"{search.misread.size}"</dd></div>
      <div><dt>"Hints"</dt><dd>"{search.hinted.size}"</dd></div>
    }
  </dl>
}
