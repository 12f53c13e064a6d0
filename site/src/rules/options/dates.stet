// Moving or canceling one option's add or drop.
part of options

// A registered course has no add to move or cancel, though another tab may just have had one.
fn is_own(plan: Plan, change: Change) -> Bool {
  change.kind == :drop or plan.date_of(change) is not none
}

pub fn Choices.set_date(edit self, id: Int, change: Change, day: Date) {
  claim changes_only(old self, self, id)
  claim if (old self).plan(id) is some(plan) and is_own(plan, change) {
    @plan(id) == plan.with_date(change, day)
  }

  at = @position(id) else return
  plan = @plan_of(@options[at])
  if not is_own(plan, change) { return }
  proof moving_keeps_the_registration(plan, change, day)
  @set_courses(at, plan.with_date(change, day).courses)
}

pub fn Choices.cancel(edit self, id: Int, change: Change) {
  claim changes_only(old self, self, id)
  claim if (old self).plan(id) is some(plan) and is_own(plan, change) {
    @plan(id) == plan.without(change)
  }

  at = @position(id) else return
  plan = @plan_of(@options[at])
  if not is_own(plan, change) { return }
  proof canceling_keeps_the_registration(plan, change)
  @set_courses(at, plan.without(change).courses)
}
