// The picture that comes with each ride, to look at or to keep.
import browser
import icons { Icon }
import widgets/dialog
import widgets/toasts
import ./drawing/postcard
import ./queue
import ./rules/playback { Playback }
import ./rules/wording

// The picture has this many pixels for each unit that it's drawn in.
const sharpness = 1.5

pub view Souvenir(trip: Playback) {
  var is_enlarged = false

  <button class="plain thumbnail" aria-label="Enlarge the picture" on.click={@is_enlarged = true}>
    <Picture trip={trip}/>
  </button>
  if @is_enlarged {
    <dialog.Dialog class="enlarged" aria-label="Your picture" on.close={@is_enlarged = false}>
      <Picture trip={trip}/>
      <footer>
        <SaveButton trip={trip}/>
        <button class="small" on.click={@is_enlarged = false}>"Close"</button>
      </footer>
    </dialog.Dialog>
  }
}

pub view SaveButton(trip: Playback) {
  <button class="small" on.click={await save("{trip.ride.phrase.words.join("-")}.png")}>
    <Icon name={icons.download}/>
    "Save picture"
  </button>
}

view Picture(trip: Playback) {
  <canvas
    class="postcard"
    width={postcard.width * sharpness}
    height={postcard.height * sharpness}
    role="img"
    aria-label={wording.souvenir(trip.ride, queue.rider)}
    on.mount={develop(element, trip)}
  ></canvas>
}

fn develop(canvas: HTMLCanvasElement, trip: Playback) {
  pen = canvas.get_context("2d") else return
  pen.scale(sharpness, sharpness)
  postcard.draw(pen, trip, queue.rider)
}

fn save(take name: Text) {
  canvas = document.element("canvas.postcard")
  picture = await canvas.blob("image/png")
    else return toasts.show("This browser couldn't make the picture.", kind: :error)
  Files.download(File([picture], name, type: "image/png"))
}
