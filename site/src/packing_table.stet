// The ways to enter an estimate: a week at a time, pasted from a spreadsheet, or by a percentage.
import editing { Draft }
import extra/data_table { column }
import extra/data_table/clipboard_text
import widgets/toasts
import ../../share/calendar { Calendar }
import ../../share/plan { Packing, Plan, WeekEstimate }
import ../../share/words
import ./layout { Field }
import ./week_table { Amount }

pub view PackingTable(preview: Plan, saved: Packing, edit weeks: Draft<List<WeekEstimate>>) {
  live columns = [
    column("number", "Week", sortable: false),
    column("monday", "Begins", sortable: false),
    column("packed", "Trays packed", sortable: false),
    column("stock", "Stock", sortable: false),
  ]
  live one_page = data_table.Query { page_size: preview.weeks() }
  live table =
    data_table.table(week_table.rows(preview), row => "{row.number}", @columns, @one_page)

  // A spreadsheet's column, or its row, fills the weeks from this one on.
  fn paste(first: Int, event: TextEvent) {
    rows = clipboard_text.read(event.text)
    cells = rows.flat_map(row => row)
    if cells.size < 2 { return }
    event.prevent_default()
    if first + cells.size > @weeks.size or 1 < rows.size < cells.size {
      return toasts.show(
        "Paste one row or column, with no more numbers than there are weeks left.",
        kind: :error,
      )
    }

    for offset, text in cells {
      editing.enter(edit @weeks[first + offset].trays, ungrouped(text.trim()))
    }
  }

  <data_table.Table table={@table} label="Estimate" cards={false}>
    view cell(row, field) {
      week = row.number - 1
      match field {
        "monday" => "{words.day(row.monday)}"
        "stock" => <Amount trays={row.stock}/>
        // When the season gains a week, the draft gets it just after the table does.
        "packed" => if week < @weeks.size {
          <input
            id="packed-{week}"
            aria-label="Trays packed in week {row.number}"
            class.revised={row.packed != saved[week]}
            inputmode="numeric"
            autocomplete="off"
            value={edit @weeks[week].trays}
            on.paste={paste(week, event)}
            on.keydown.enter.prevent={Window.focus("packed-{min(week + 1, @weeks.size - 1)}")}
          />
        }
        else => "{row.number}"
      }
    }
  </data_table.Table>
}

// Turns 12,000 into 12000. A comma anywhere else may be a decimal one, so it's left for the field
// to refuse.
fn ungrouped(text: Str) -> Text {
  digits = text.replace(",", "")
  if digits.to_int()?.with_commas() == text { digits } else { text }
}

type Percent = Int where -100 <= it <= 100, "Enter a whole number from -100 to 100."

// For hail, frost or a good sizing survey, which change all that's still to be packed.
pub view Adjuster(calendar: Calendar, first_week: Int, edit weeks: Draft<List<WeekEstimate>>) {
  fn adjust(from: Size, percent: Percent) {
    for week in from..@weeks.size {
      trays = @weeks[week].trays.value() else continue
      editing.enter(edit @weeks[week].trays, "{trays * (100 + percent) / 100}")
    }
  }

  <form
    class="adjuster"
    on.submit={
      adjust(form)
      form.reset()
    }
  >
    <label>
      "Change every week from"
      <select name="from" value={first_week}>
        for week in 0..calendar.weeks {
          <option value={week}>{words.week(calendar, week)}</option>
        }
      </select>
    </label>
    <Field label="By percent" name="percent" placeholder="-10" required autocomplete="off"/>
    <button>"Apply"</button>
    <p class="muted">"Or paste a spreadsheet's column into any week."</p>
  </form>
}
