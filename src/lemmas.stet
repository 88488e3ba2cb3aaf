// The reasoning that several of the kernel's calls share.
//
// No call cites these. The prover applies each one wherever a proof has the terms in its `about`
// line. A handover's own claims supply those for the last. The first two need `touches_one`, so
// `write`, `exit` and `unpin` each have a step that states it.
part of kernel

// Touching one entry disturbs no other entry, no other session and no deadline.
proof fn touching_one_leaves_the_rest(own: Tag, id: Id, start: Kernel, touched: Kernel) {
  require touches_one(own, id, start, touched) and start.is_enforcing_logouts()

  about touches_one(own, id, start, touched)
  claim touched.has_deadlines_in_order() and touched.has_timers()
  claim spares_others(own, start, touched) and keeps_others_settled(own, start, touched)
  claim every other: Id { other == id or outcome_of(other, start, touched) is none }
  claim every tag: Tag { touched.is_ready(tag) == start.is_ready(tag) }
}

// A call that has kept a rule while it touched its entry still keeps it once the session is
// settled.
proof fn settling_keeps_the_rules(own: Tag, id: Id, start: Kernel, touched: Kernel, after: Kernel) {
  require touches_one(own, id, start, touched)
  require only_cleared(touched, after) and spares_others(own, touched, after)
  require reports_all(touched, after)
  require every other: Id { after.is_running(other) == touched.is_running(other) }

  about touches_one(own, id, start, touched), only_cleared(touched, after)
  claim keeps_the_past(start, after) and spares_others(own, start, after)
  claim if cuts_nobody_off(start, touched) { cuts_nobody_off(start, after) }
  claim if reports_all(start, touched) { reports_all(start, after) }
  claim if not touched.exists(id) and reports_exit(id, start, touched) {
    reports_exit(id, start, after)
  }
}

// A call that has kept a rule as far as its seat's being ready still keeps it after the handover.
proof fn handover_keeps_the_rules(start: Kernel, ready: Kernel, after: Kernel) {
  require identical(ready.lines, start.lines) and keeps_the_past(start, ready)
  require ready.entries.size == start.entries.size and ready.sessions.size == start.sessions.size
  require every id: Id { start.exists(id) or not ready.exists(id) }
  require only_seated(ready, after) and serves_in_turn(ready, after)
  require reports_no_ending(ready, after)

  about keeps_the_past(start, ready), only_seated(ready, after)
  claim keeps_the_past(start, after) and creates_nothing(start, after)
  claim serves_in_turn(start, after)
  claim if keeps_pins(start, ready) { keeps_pins(start, after) }
  claim if keeps_countdowns(start, ready) { keeps_countdowns(start, after) }
  claim if cuts_nobody_off(start, ready) { cuts_nobody_off(start, after) }
  claim if clears_nothing_early(start, ready) { clears_nothing_early(start, after) }
  claim if keeps_traps(start, ready) { keeps_traps(start, after) }
  claim if begins_no_save(start, ready) { begins_no_save(start, after) }
  claim if revives_nothing(start, ready) { revives_nothing(start, after) }
  claim if keeps_tags(start, ready) { keeps_tags(start, after) }
  claim if keeps_kinds(start, ready) { keeps_kinds(start, after) }
  claim if approves_nothing(start, ready) { approves_nothing(start, after) }
  claim if keeps_approved_jobs(start, ready) { keeps_approved_jobs(start, after) }
  claim if delivers_approved_jobs(start, ready) { delivers_approved_jobs(start, after) }
  claim if reports_all(start, ready) { reports_all(start, after) }
  claim every id: Id {
    if start.exists(id) and reports_exit(id, start, ready) { reports_exit(id, start, after) }
  }

  claim if keeps_bookings(start, ready) { keeps_bookings(start, after) }
  claim if only_ends_on_time(start, ready) { only_ends_on_time(start, after) }
  claim every tag: Tag {
    if start.has_begun(tag) and is_spared(tag, start, ready) { is_spared(tag, start, after) }
  }
}
