// The picture that comes with each ride, to look at or to keep.
import browser
import icons { Icon }
import widgets/dialog
import widgets/toasts
import ./drawing/postcard
import ./queue
import ./rules/playback { Playback }
import ./rules/wording

// These are pixels for each unit that the picture is drawn in. A browser shrinks a large canvas
// coarsely, so the thumbnail is drawn small.
const full_scale = 1.5
const thumbnail_scale = 0.35

pub view Souvenir(trip: Playback) {
  var is_enlarged = false

  <button class="plain thumbnail" aria-label="Enlarge the picture" on.click={@is_enlarged = true}>
    <Picture trip={trip} scale={thumbnail_scale}/>
  </button>
  if @is_enlarged {
    <dialog.Dialog class="enlarged" aria-label="Your picture" on.close={@is_enlarged = false}>
      <Picture trip={trip} scale={full_scale}/>
      <footer>
        <SaveButton trip={trip}/>
        <button class="small" on.click={@is_enlarged = false}>"Close"</button>
      </footer>
    </dialog.Dialog>
  }
}

pub view SaveButton(trip: Playback) {
  <button class="small" on.click={await save(trip)}>
    <Icon name={icons.download}/>
    "Save picture"
  </button>
}

view Picture(trip: Playback, scale: F64) {
  <canvas
    class="postcard"
    role="img"
    aria-label={wording.souvenir(trip.ride, queue.rider)}
    on.mount={develop(element, trip, scale)}
  ></canvas>
}

fn develop(canvas: HTMLCanvasElement, trip: Playback, scale: F64) {
  canvas.width = postcard.width * scale
  canvas.height = postcard.height * scale
  pen = canvas.get_context("2d") else return
  pen.scale(scale, scale)
  postcard.draw(pen, trip, queue.rider)
}

fn save(take trip: Playback) {
  canvas = document.create_element("canvas")
  develop(canvas, trip, full_scale)
  picture = await canvas.blob("image/png")
    else return toasts.show("This browser couldn't make the picture.", kind: :error)
  Files.download(File([picture], "{trip.ride.phrase.words.join("-")}.png", type: "image/png"))
}
