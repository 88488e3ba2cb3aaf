// The calls that a process makes about itself and its children.
part of kernel

// A closing session can't start processes, so none can get away from its countdown by forking.
pub fn Kernel.spawn(edit self, parent: Id, child: Id) {
  claim succeeds
    == ((old self).can_act(parent)
      and not (old self).is_leaving(parent)
      and not (old self).is_taken(child))
  claim if succeeds { @inherited(child, from: parent) and @is_plain_process(child) }
  claim changed_only(child, old @registry, @registry)

  tag = @caller_tag(parent)
  if @session(tag).stage != :open { fail Refusal.spawn_after_logout(parent) }
  @check_unused(child)
  @admit(child, tag, :process(Process.new(parent)))

  // Without this step, the prover needs its longest search to see that no logout is disturbed.
  prove if (old self).is_enforcing_logouts() { @is_enforcing_logouts() }
}

pub fn Kernel.detach(edit self, id: Id) {
  claim succeeds == (old self).can_act(id)
  claim identical(@registry, old @registry)

  _ = @caller_tag(id)
  @process(id).set_parent(none)
}

// Gives a process a new parent, in any session. As with a subreaper, that has to be an older
// process, which rules out cycles without a walk up the tree.
pub fn Kernel.reparent(edit self, id: Id, parent: Id) {
  claim if succeeds { (old self).can_act(id) }
  claim identical(@registry, old @registry)

  _ = @caller_tag(id)
  if not @is_running_process(parent) { fail Refusal.no_process(parent) }
  if not @is_older(parent, id) { fail Refusal.not_older(parent) }
  @process(id).set_parent(parent)
}

// Makes a process stay when it's asked to exit, until it exits by itself or is forced.
pub fn Kernel.trap(edit self, id: Id) {
  claim succeeds == (old self).can_act(id)
  claim if succeeds { @traps(id) }
  claim changed_only_entry(id, old self, self)

  _ = @caller_tag(id)
  @process(id).trap()
}

// Begins a save. Until that's written, the process puts off any request to exit.
pub fn Kernel.save(edit self, id: Id, bytes: Size) {
  claim succeeds == ((old self).can_act(id) and (old self).unsaved_bytes(id) == 0)
  claim if succeeds { @unsaved_bytes(id) == bytes }
  claim changed_only_entry(id, old self, self)

  _ = @caller_tag(id)
  @process(id).begin_save(bytes)
}

pub fn Kernel.write(edit self, id: Id, bytes: Size) {
  proved require @is_on_schedule()
  spec unsaved = (old self).unsaved_bytes(id)
  claim succeeds == ((old self).can_act(id) and unsaved > 0 and bytes <= unsaved)
  claim if succeeds { @unsaved_bytes(id) == unsaved - bytes }

  // Progress earns one extension from now, up to the final deadline, and only for the writer.
  claim if succeeds and (old self).countdown(id) is some(was) {
    earned = min(@now + @policy.extension, was.final_deadline)
    @deadline(id) == if bytes > 0 { max(was.deadline, earned) } else { was.deadline }
  }

  claim spares_other_entries(id, old self, self) and stays_in_session_of(id, old self, self)

  tag = @caller_tag(id)
  (now, extension) = (Span(@now), @policy.extension)
  new_deadline = @process(id).write(bytes, now, extension)
  if @obeys_exit_request(id) {
    @end_process(id)

    // The prover needs this step to apply the lemmas in lemmas.stet.
    prove touches_one(tag, id, old self, self) and reports_all(old self, self)
    @settle(tag)
    @hand_over(tag)
  } else if new_deadline is some(until) {
    @registry.requeue(id, :running)
    @report(tag, :extended(id, until, is_saving: @process(id).unsaved_bytes > 0))

    // Every extension is the same length, so the newest ends last, and the queue stays in order.
    prove @is_enforcing_logouts() by {
      prove @deadline(id) == until and @is_leaving(id)
      prove every other: Id {
        if @registry.holds(tag, :running, other) { @deadline(other) is some(at) and at <= until }
      }
    }
  }
}

// Ends a process. Its children and its objects stay behind.
pub fn Kernel.exit(edit self, id: Id) {
  proved require @is_on_schedule()
  claim succeeds == ((old self).can_act(id) and id != init)
  claim if succeeds { not @exists(id) and reports_exit(id, old self, self) }
  claim every other: Id {
    other == id or (old @lines).has(other) or @is_running(other) == (old self).is_running(other)
  }

  claim stays_in_session_of(id, old self, self)

  tag = @caller_tag(id)
  if id == init { fail Refusal.permanent }
  @end_process(id)

  // The prover needs this step to apply the lemmas in lemmas.stet.
  prove touches_one(tag, id, old self, self) and reports_exit(id, old self, self)
  @settle(tag)
  @hand_over(tag)
}
