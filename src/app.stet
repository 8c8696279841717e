// The state of the interface, and what the user can do to it.
import ./plan { Plan }

pub data App { plan: Plan, screen: Size = 0 }

pub fn App.new(take plan: Plan) -> App { App { plan } }
