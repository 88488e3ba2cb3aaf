// The calls on kernel objects, including print jobs.
part of kernel

pub fn Kernel.create(edit self, creator: Id, kind: Kind, id: Id) {
  claim succeeds == ((old self).can_act(creator) and not (old self).is_taken(id))
  claim if succeeds { @inherited(id, from: creator) and @kind_of(id) == kind }
  claim changed_only(id, old @registry, @registry)

  tag = @caller_tag(creator)
  @check_unused(id)
  @admit(id, tag, :object(kind))

  // Without this step, the prover needs its longest search to see that no logout is disturbed.
  prove if (old self).is_enforcing_logouts() { @is_enforcing_logouts() }
}

// Destroys an object, which any process of the same session may do. But once the visitor has logged
// out, an approved print job has to stay for the system.
pub fn Kernel.remove(edit self, caller: Id, id: Id) {
  claim changed_only(id, old @registry, @registry) and identical(@entries, old @entries)
  claim @events == old @events
  spec is_removable = (old @registry).queue_of(id) == :objects
    and not (old self).is_pinned(id)
    and not ((old self).is_approved(id) and (old self).is_leaving(caller))
  claim succeeds
    == ((old self).can_act(caller) and (old self).inherited(id, from: caller) and is_removable)
  claim if succeeds { not @exists(id) }

  tag = @caller_tag(caller)
  @check_own_object(tag, id)
  @check_unpinned(id)
  if @entries[id].body is :approved_job and @session(tag).stage != :open {
    fail Refusal.cancel_after_logout(id)
  }

  _ = @registry.remove(id)
}

// Approves a print job, as the staff do once it's paid for. It then outlives its session.
pub fn Kernel.approve(edit self, id: Id) {
  claim succeeds == ((old @registry).queue_of(id) == :objects and (old self).kind_of(id) == :job)
  claim if succeeds { @has_approved_job(id) }
  claim every other: Id {
    other == id or @has_approved_job(other) == (old self).has_approved_job(other)
  }

  @check_object(id)
  @check_job(id)
  @entries[id].body = :approved_job
}

// Sends a print job to the system at once, which any process of its session may do until the
// logout. It has to be approved, since nothing else may outlive a session.
pub fn Kernel.print(edit self, caller: Id, id: Id) {
  spec is_sendable = (old self).has_approved_job(id)
    and (old @registry).tag_of(id) != system_tag
    and not (old self).is_leaving(caller)
  claim succeeds
    == ((old self).can_act(caller) and (old self).inherited(id, from: caller) and is_sendable)
  claim if succeeds {
    @registry.holds(system_tag, :objects, id) and @registry.is_last(id)
  }

  // Nothing changes but the job's owner, and the report.
  claim changed_only(id, old @registry, @registry)
  claim identical(self, Kernel { ..old self, registry: @registry, events: @events })

  tag = @caller_tag(caller)
  @check_own_object(tag, id)
  @check_job(id)
  if tag == system_tag { fail Refusal.already_with_system(id) }
  if @session(tag).stage != :open { fail Refusal.print_after_logout(caller) }
  if @entries[id].body is not :approved_job { fail Refusal.not_approved(id) }

  @give_to_system(id)
  @report(tag, :sent(id))

  // The job left an open session, so no logout is disturbed. The prover needs that spelled out.
  prove every other: Id { other == id or is_unmoved(other, old @registry, @registry) }
  prove every other: Tag { not @is_closing(other) or is_spared(other, old self, self) }
  prove every other: Tag { not (old self).is_settled(other) or @is_settled(other) }
}

// This is the only way that anything changes session.
fn Kernel.give_to_system(edit self, job: Id) {
  proved require @has_approved_job(job)

  _ = @registry.remove(job)
  @registry.add(job, system_tag, :objects)
}

fn Kernel.check_object(self, id: Id) {
  if @registry.is_in(id, :stuck) and @entries[id].body is :object(_) { fail Refusal.condemned(id) }
  if not @registry.is_in(id, :objects) { fail Refusal.no_object(id) }
}

fn Kernel.check_own_object(self, tag: Tag, id: Id) {
  @check_object(id)
  if @registry.tag_of(id) != tag { fail Refusal.other_session(id) }
}

fn Kernel.check_job(self, id: Id) {
  if @entries[id].body is not (:object(:job) | :approved_job) { fail Refusal.not_a_job(id) }
}
