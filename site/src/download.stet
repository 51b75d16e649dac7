// Saves the card that's on the page as a picture.
import browser
import icons { Icon }
import widgets/toasts
import ./card

action save_picture() {
  skip if running

  png = if whole_copy() is some(picture) { await picture.blob("image/png") } else { none }
  if png is some(bytes) {
    Files.download(File([bytes], "knots-of-fairy-lights.png", type: "image/png"))
  } else {
    toasts.show("This browser wouldn't save the picture.", kind: :error)
  }
}

// Returns none if the card is blank. The copy is kept off the GPU, so it can't be lost once it's
// been looked at.
fn whole_copy() -> HTMLCanvasElement? {
  picture = card.blank_canvas()
  pen = try picture.get_context("2d", will_read_frequently: true)
  pen.draw_image(try card.canvas(), 0, 0)

  // The paper goes on first, so it's missing if anything is.
  if pen.get_image_data(0, 0, 1, 1).data.list() is [_, _, _, 255] { picture } else { none }
}

pub view SaveButton() {
  <button on.click={save_picture()}><Icon name={icons.download}/>"Save as a picture"</button>
}
