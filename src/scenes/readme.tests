// Plays the call in README.md, which has Ann's lines in one column and Bo's in the next.
import server/scenarios
import ./helpers { receive, send, with_server }

with scenarios

const readme: [u8] = embed "../../README.md"
const names: List<Text> = ["ann", "bo"]
const heading = "    Ann                             Bo"

// Returns Ann's and Bo's part of each row. Either may be empty.
fn rows_of_call() -> List<List<Text>> {
  bo_column = heading.size - "Bo".size
  var rows = List<List<Text>>(), is_in_call = false
  text = readme.utf8_lossy()
  for line in text.lines() {
    if line.is_empty() { is_in_call = false }
    if is_in_call {
      left = line.char_list().first_items(bo_column).map(c => "{c}").join("")
      rows.push([as_sent(left), as_sent(line[left.size..])])
    }

    if line == heading { is_in_call = true }
  }

  rows
}

fn as_sent(cell: Str) -> Text { cell.trim().replace("␣", " ").replace("⇥", "\t") }

test "the call in README.md goes as it's shown, with no line left out" {
  rows = rows_of_call()
  expect not rows.is_empty()

  with_server(() => {
    var screens: List<List<Text>> = [[], []]
    for row in rows {
      for i, name in names {
        command = row[i].strip_prefix("> ") else continue
        screens[i] += receive(name) + [row[i]] + send(name, command)
      }
    }

    for i, name in names {
      expect screens[i] + receive(name) == rows.map(row => row[i]).filter(line => line != "")
    }
  })
}
