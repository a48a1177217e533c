import icons { Icon }
import widgets/dialog
import ./rules/drops
import ./rules/run

pub view HelpButton() {
  var is_open = false

  <button class="ghost icon" aria-label="How it works" on.click={@is_open = true}>
    <Icon name={icons.circle_question_mark}/>
  </button>
  if @is_open {
    <dialog.Dialog aria-label="The rules of the ride" on.close={@is_open = false}>
      <h2>"How it works"</h2>
      <dl>
        <dt>"Letters are heights"</dt>
        <dd>
          "A is on the ground, and each letter after it is one level higher, up to Z. Spaces take up no track."
        </dd>
        <dt>"There's no engine"</dt>
        <dd>
          "The car is hauled up to the first letter and let go. Friction takes one level off its reach every {run.letters_a_level} letters, and it only gets over letters that are below its reach."
        </dd>
        <dt>"Big drops"</dt>
        <dd>
          "A drop lasts for as long as each letter is lower than the one before. It's big if it falls {drops.big_drop} levels or more in all."
        </dd>
        <dt>"Fast and slow"</dt>
        <dd>
          "The farther the track is below the car's reach, the faster the car goes. For a gentle finish, end on a letter that's only just below it."
        </dd>
        <dt>"Every rider can be pleased"</dt>
        <dd>
          "Each request comes from a phrase that made it home. Hints give that phrase away a word at a time, but any phrase that does the job will do."
        </dd>
        <dt>"The mechanic"</dt>
        <dd>
          "If a ride stalls or misses a wish, ask the mechanic for the nearest repairs of your phrase, with words swapped, added or removed. To get a single word home, the mechanic keeps it and adds another, as in “so dog”, and only swaps it if no added word will do. Choose a repair to see its track, or put yours back. It only counts once you've ridden it."
        </dd>
      </dl>
      <footer><button class="primary" on.click={@is_open = false}>"Got it"</button></footer>
    </dialog.Dialog>
  }
}
