// Line items, and what the caller's classifier says about them.
import ./messages { quoted_list }
import ./order { distinct, one_more_name }

// One line of a budget. Income and spending are both positive, and a negative amount is a refund or
// a reversal. `reference` is its journal reference, or empty if it has none.
pub data LineItem { fund: Text, account: Text, cents: Int, reference: Text = "" }

// A transfer names the other fund: the one that the money goes to, or comes from.
pub type Kind = revenue | expense | transfer_out(Text) | transfer_in(Text)

// What the chart of accounts says about an account code.
pub data Class { kind: Kind, function: Text, department: Text }

// A line item together with the class of its account.
pub data Line { item: LineItem, class: Class }

// Each key is the position of the line's item in the caller's list, from 0. That tells equal items
// apart.
pub type Lines = Map<Int, Line>

// The account codes that the classifier didn't know, each once, in order of first use.
pub data UnknownAccounts { codes: List<Text> }

UnknownAccounts is Shown {
  fn text(self) -> Text { "not in the chart of accounts: {quoted_list(@codes)}" }
}

// Asks about each account code once, so that a code means the same thing throughout a report.
pub fn classify_items<E>(items: [LineItem], classify: readonly fn(Str) -> Class? fails E) -> Lines
    fails UnknownAccounts | E {
  claim if succeeds { are_lines_of(result, items) }
  claim if succeeds {
    every _, line in result { classify(line.item.account) == line.class }
  }

  // Unknown codes are only reported if the classifier answered for every item.
  claim if fails UnknownAccounts { codes } {
    (every item in items { classify(item.account) returns _ })
      and codes.size > 0
      and codes == distinct(items.map(item => item.account).filter(code => classify(code) is none))
  }

  // Nothing is asked twice or after a failure, and each line has the answer for its code.
  claim before ask(code, _) { ask(code) never called and ask never failed }
  claim if succeeds {
    every _, line in result { was_answered(line.item.account, line.class) }
  }

  spec var misses: [Text] = []
  var classes = Map<Text, Class?>(), lines = Lines(), unknown = Set<Text>()
  for position, item in items {
    invariant if unknown.is_empty() { are_lines_of(lines, items[..position]) }
    invariant every done in items[..position] { classes.has(done.account) }
    invariant every code, class in classes { classify(code) == class }
    invariant every _, line in lines { classify(line.item.account) == line.class }
    invariant every code in unknown {
      classes.has(code) and classes[code] is none and items.any(each => each.account == code)
    }

    invariant ask never failed
    invariant every ask(code, _) returned _ { classes.has(code) }
    invariant every code, class in classes { was_answered(code, class) }
    invariant every _, line in lines { was_answered(line.item.account, line.class) }

    invariant unknown.keys() == distinct(misses)
    invariant misses
      == items[..position].map(each => each.account).filter(code => classify(code) is none)

    match classes.get_or_insert_by(item.account, () => ask(item.account, classify)) {
      some(class) => lines[position] = Line { item, class }
      none => {
        proof one_more_name(misses, item.account)
        prove unknown.has(item.account) == misses.has(item.account)
        spec misses += [item.account]
        unknown.add(item.account)
      }
    }
  }

  if not unknown.is_empty() { fail UnknownAccounts { codes: unknown.keys() } }
  lines
}

// A claim can't name a parameter's calls, so the classifier is only called through this.
fn ask<E>(code: Str, classify: readonly fn(Str) -> Class? fails E) -> Class? fails E {
  classify(code)
}

spec fn was_answered(code: Str, class: Class?) -> Bool {
  any ask(asked, _) returned answer { asked == code and answer == class }
}

// There's one line for each item, in order, under the item's position.
pub spec fn are_lines_of(lines: Lines, items: [LineItem]) -> Bool {
  lines.size == items.size and every position, item in items {
    lines.key_at(position) == position and lines.value_at(position).item == item
  }
}

// The positions count up from 0, as they do in what `classify_items` returns.
pub spec fn are_numbered(lines: Lines) -> Bool {
  every at, entry in lines.entry_list() { entry.key == at }
}
