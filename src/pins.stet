// A device's hold on a process or an object.
part of kernel

// A device takes hold of a process or an object, as in an uninterruptible read or a DMA transfer.
// Until it lets go, the entry can't be freed, and a process can't run.
pub fn Kernel.pin(edit self, id: Id) {
  claim succeeds == ((old self).exists(id) and not (old self).is_pinned(id))
  claim if succeeds { @is_pinned(id) }
  claim identical(@registry, old @registry) and changed_only_entry(id, old self, self)

  if @registry.tag_of(id) is none { fail Refusal.no_entry(id) }
  @check_unpinned(id)
  @entries[id].is_pinned = true
}

pub fn Kernel.unpin(edit self, id: Id) {
  proved require @is_on_schedule()
  claim succeeds == ((old self).exists(id) and (old self).is_pinned(id))
  claim if succeeds { not @is_pinned(id) }
  claim every other: Id {
    if (old self).exists(other) and @is_pinned(other) { @exists(other) }
  }

  claim spares_other_entries(id, old self, self)
  claim stays_in_session_of(id, old self, self)

  tag = @registry.tag_of(id) else fail Refusal.no_entry(id)
  if not @entries[id].is_pinned { fail Refusal.not_pinned(id) }
  @entries[id].is_pinned = false
  if @registry.is_in(id, :stuck) {
    _ = @registry.remove(id)
    @report(tag, :released(id))
  } else if @is_running_process(id) and @obeys_exit_request(id) {
    @end_process(id)
  }

  // The prover needs this step to apply the lemmas in lemmas.stet.
  prove touches_one(tag, id, old self, self) and reports_all(old self, self)
  @settle(tag)
  @hand_over(tag)
}
