import browser
import ./paint/tiles { Shot, Tiles }
import ./rules/bowl { cool }
import ./rules/camera { Camera, Frame }

fn show_bowl(canvas: HTMLCanvasElement) {
  pen = canvas.get_context("2d") else return
  cooled = cool(:celadon, 1)
  frame = Frame { width: 800.0, height: 800.0 }
  shot = Shot {
    camera: Camera.whole(cooled.ware.radius),
    frame,
    crack_count: cooled.crackle.cracks.size,
    density: 1.0,
  }

  var painted = Tiles()
  while painted.is_behind() {
    _ = await Window.next_frame()
    painted.begin_frame()
    pen.clear_rect(0, 0, frame.width, frame.height)
    painted.draw(pen, cooled, shot)
  }
}

view Page() {
  <canvas
    width="800"
    height="800"
    role="img"
    aria-label="The bowl"
    on.mount={await show_bowl(element)}
  ></canvas>
}
