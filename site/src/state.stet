// The plan that's on the screen, and what follows from it.
import storage
import ./example { example_plan }
import ./rules/statement { Statement }

live store = storage.slot("plan", example_plan())

pub live plan = @store.value
pub live terms = @plan.terms
pub live statement = Statement(@terms, @plan.courses)
