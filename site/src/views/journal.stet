// The log itself, newest first.
import fields
import icons { Icon }
import locale
import time
import extra/data_table { DataTable, column }
import widgets/toasts
import ../rules/diary { Diary, Entry, Event }
import ../rules/edits
import ../rules/units { SkeinId }
import ../store
import ../words
import ./sampler { Sampler }

data Row {
  position: Int,
  day: time.Date,
  what: Text,
  stitch: Text,
  thread: Text,
  commission: Text,
  note: Text,
}

pub Row is fields.Fields

fn row_for(diary: Diary, position: Int) -> Row {
  Entry { day, event, note } = diary.entries[position]
  commission = event.motif().map(id => diary.commissions[diary.motifs[id].commission].name)
  Row {
    position,
    day,
    what: describe(diary, event),
    stitch: describe_stitch(event),
    thread: event.skein().map(id => describe_skein(diary, id)) else "",
    commission: commission else "",
    note,
  }
}

fn describe(diary: Diary, event: Event) -> Text {
  match event {
    :stitched(motif, _, count, ..) => "{words.stitches(count)} on {diary.motifs[motif].name}"
    :unpicked(motif, count) => "Unpicked {count.with_commas()} from {diary.motifs[motif].name}"
    :opened(_) => "Opened a skein"
    :measured(_, 0, _) => "Used up a skein"
    :measured(_, left, _) => "Measured {words.length(left)} left"
  }
}

fn describe_stitch(event: Event) -> Text {
  :stitched(_, _, _, stitch, strands) = event else return ""
  "{stitch.label}, {strands.with_noun("strand", "strands")}"
}

fn describe_skein(diary: Diary, id: SkeinId) -> Text {
  "{diary.colors[diary.lots[diary.skeins[id].lot].color].name}, {words.skein(diary, id)}"
}

fn remove(position: Int) {
  seen = copy (store.diary.entries.get(position) else return)
  store.change(it => edits.remove_entry(edit it, position, seen)) catch reason {
    toasts.show(words.refused_deletion(reason), kind: :error)
    return
  }

  toasts.show("The entry is deleted, as if it had never been written.")
}

pub view Journal() {
  live rows = List.filled_by(store.diary.entries.size, at => row_for(store.diary, at)).reversed()
  live columns = [
    column("day", "Day"),
    column("what", "Entry", sortable: false),
    column("stitch", "Stitch"),
    column("thread", "Thread"),
    column("commission", "Commission", filter: true),
    column("note", "Note", sortable: false, cell_class: "wrap"),
    data_table.actions_column("Delete"),
  ]
  live table = data_table.table(@rows, row => "{row.position}", @columns)

  <hgroup>
    <h2>"Diary"</h2>
    <p>
      "Delete an entry only if it was written by mistake. Stitches that came out again are unpicking."
    </p>
  </hgroup>
  <Sampler/>
  <section class="card ledger" aria-label="Entries">
    <DataTable table={@table} label="Entries" empty="Nothing has been logged yet.">
      view cell(row, field) {
        if field == "actions" {
          <button
            class="ghost icon small"
            aria-label="Delete entry {row.position + 1}"
            data-tip="Delete"
            on.click={remove(row.position)}
          >
            <Icon name={icons.trash_2}/>
          </button>
        } else if field == "day" {
          "{locale.date(row.day)}"
        } else {
          "{@table.cell_text(row, field)}"
        }
      }
    </DataTable>
  </section>
}
