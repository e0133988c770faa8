// Saves the picture of the cake, to be sent as a gift.
import browser
import widgets/toasts

pub fn save_picture(canvas: HTMLCanvasElement) {
  match await canvas.blob("image/png") {
    some(picture) => Files.download(File([picture], "mooncake.png"))
    none => toasts.show("This browser couldn’t save the picture.", kind: :error)
  }
}
