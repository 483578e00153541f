// A lemma about a report's exceptions.
part of report

proof fn problem_is_true(exception: Exception, lines: Lines) {
  require exception.is_drawn_from(lines), exception.has_its_sides_from(lines.entry_list())
  require every _, sent in lines {
    every _, received in lines { not are_matched(sent, received) }
  }

  claim exception.has_problem(exception.problem(), lines)

  filter_is(lines.entry_list(), entry => exception.is_sent_by(entry.value))
  filter_is(lines.entry_list(), entry => exception.is_received_by(entry.value))
}
