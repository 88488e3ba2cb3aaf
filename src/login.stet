// How a session begins, whether by `login` or at the desk.
part of kernel

// Starts a session at a seat, with one process, which is a child of init.
pub fn Kernel.login(edit self, seat: Str, visitor: Id) {
  // Nobody gets a seat while anything of the last visitor's exists.
  claim if succeeds and (old self).tag_at(seat) is some(previous) {
    every id: Id { @registry.tag_of(id) != previous }
  }

  // Nor is anything left of an earlier visitor's. The new session's process is all that's there.
  claim if succeeds {
    every id: Id {
      (@registry.tag_of(id) is some(tag) and @seat_of(tag) == seat) == (id == visitor)
    }
  }

  claim succeeds == ((old self).is_free_seat(seat) and not (old self).is_taken(visitor))
  claim if succeeds { @is_plain_process(visitor) }
  claim if succeeds { @tag_at(seat) is some(tag) and @visitor_of(tag) == visitor }
  claim identical(@bookings, old @bookings)

  if @tag_at(seat) is some(previous) {
    match @session(previous).stage {
      :open => fail Refusal.seat_in_use
      :closing => fail Refusal.seat_not_ready
      :ready => {}
    }
  }

  @check_unused(visitor)
  _ = @begin_session(seat, visitor, waited: none)

  // Without this step, the prover needs its longest search to see that no logout is disturbed.
  prove if (old self).is_enforcing_logouts() { @is_enforcing_logouts() }
}

fn Kernel.begin_session(edit self, seat: Str, visitor: Id, waited: Duration?) -> Tag {
  proved require @is_free_seat(seat) and not @is_taken(visitor)
  claim begins_one(seat, visitor, old self, self) and @tag_at(seat) == result
  claim reports_no_ending(old self, self)

  tag = @open_session(seat, visitor)
  @admit(visitor, tag, :process(Process.new(init)))
  @report(tag, :logged_in(visitor, waited))
  tag
}

fn Kernel.open_session(edit self, seat: Str, visitor: Id) -> Tag {
  proved require @is_free_seat(seat)

  tag = @registry.new_tag()
  @sessions.push(Session { seat, visitor })
  @seats[seat] = tag
  tag
}
