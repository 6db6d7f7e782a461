// A still picture of one duck. The CSS variable --portrait sets its width.
import browser
import ../art/duck_art { Pose }
import ../art/point { at }
import ../art/shapes { Pen }
import ../rules/duck { Duck }
import ../rules/routine { in_words }

pub view Portrait(sitter: Duck) {
  <canvas
    key={in_words(sitter.routine)}
    aria-hidden="true"
    on.mount={await shapes.keep_painted(element, pen => paint_portrait(pen, sitter))}
  ></canvas>
}

fn paint_portrait(pen: Pen, sitter: Duck) {
  shapes.start_picture(pen, 60.0, 42.0)
  duck_art.draw(pen, sitter.routine, Pose { position: at(28.0, 37.0) })
}
