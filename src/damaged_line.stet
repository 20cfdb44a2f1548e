// Finds what a line that isn't CSV was about. Its quotes and its columns can't be relied on, so the
// quotes are ignored, and everything between its commas is looked at.
import time
import ./day { Window }

// The listed meters' ids, by how they read without quotes.
pub type Spellings { ids: Map<List<u8>, List<Text>>, max_commas: Int }

pub fn Spellings.of(listed: Set<Text>) -> Spellings {
  var ids = Map<List<u8>, List<Text>>(), max_commas = 0
  for id in listed {
    ids.get_or_insert(copy without_quotes(id).trim(), []).push(id)
    max_commas = max(max_commas, id.count(","))
  }

  Spellings { ids, max_commas }
}

pub data Mentions { meters: Set<Text> = Set(), intervals: Set<Int> = Set() }

// Returns the listed meters that the line names, and the window's intervals that it has a time in.
pub fn mentions(line: [u8], spellings: Spellings, window: Window) -> Mentions {
  text = without_quotes(line)
  var found = Mentions {}, starts = Deque<Int>(), next_start = 0
  for cell in text.split(',') {
    if time.parse(cell.trim()) is some(moment) {
      at = window.day.interval_containing(moment)
      if window.has(at) { found.intervals.add(at) }
    }

    // An id that has commas of its own began in one of the cells just before this one.
    starts.push_back(next_start)
    if starts.size > spellings.max_commas + 1 { _ = starts.pop_front() }
    end = next_start + cell.size
    for start in starts {
      if spellings.ids.get(text[start..end].trim()) is some(ids) { found.meters.extend(ids) }
    }

    next_start = end + 1
  }

  found
}

fn without_quotes(text: [u8]) -> List<u8> { text.replace("\"", "") }
