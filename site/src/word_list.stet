// The whole word list, to search and sort for a word of the right shape.
import fields
import extra/data_table { column }
import widgets/dialog
import ./park
import ./rules/drops
import ./rules/letters
import ./rules/run
import ./rules/suggestions
import ./rules/words
import ./word_shape { WordShape }

pub data Entry { word: Text, size: Int, highest: Text, lowest: Text, big_drops: Int }
pub Entry is fields.Fields

fn entry_for(word: Str) -> Entry {
  levels = letters.levels_of(word)
  sorted = levels.sorted()
  Entry {
    word,
    size: levels.size,
    highest: letters.letter_at(sorted[sorted.size - 1]),
    lowest: letters.letter_at(sorted[0]),
    big_drops: drops.count_big_drops(levels),
  }
}

pub view WordList(on.pick: Text, on.close) {
  var is_narrowed = false

  live before = letters.levels_of(park.text)
  live entries = words.all
    .filter(word => not @is_narrowed or suggestions.fit_after(@before, word) == :fits)
    .map(word => entry_for(word))
  live columns = [
    column("word", "Word", width: 200),
    column("size", "Letters", width: 100, numeric: true, searchable: false),
    column("highest", "Highest", width: 142, searchable: false),
    column("lowest", "Lowest", width: 100, searchable: false),
    column("big_drops", "Big drops", width: 120, numeric: true, searchable: false),
  ]
  live table = data_table.table(@entries, entry => entry.word, @columns, is_paged: false)

  <dialog.Dialog class="word-list" aria-label="Word list" on.close={on.close()}>
    <header>
      <h2>"Pick from {@entries.size.with_commas()} words"</h2>
      <button class="small" on.click={on.close()}>"Close"</button>
    </header>
    <data_table.Search table={@table} label="Search the words" autofocus/>
    <label>
      <input type="checkbox" role="switch" checked={edit @is_narrowed}/>
      "Only words that the car could clear next"
    </label>
    if @is_narrowed and run.stalls_in(@before) {
      <p class="words stalled" role="status">"The car stalls before the end of this phrase."</p>
    } else {
      <data_table.Table table={@table} label="Words" class="words" cards={false}>
        view cell(entry, field) {
          if field == "word" {
            <button class="plain pick" aria-label="Add {entry.word}" on.click={on.pick(entry.word)}>
              <span>{entry.word}</span>
              <WordShape word={entry.word}/>
            </button>
          } else {
            {@table.cell_text(entry, field)}
          }
        }
      </data_table.Table>
    }
  </dialog.Dialog>
}
