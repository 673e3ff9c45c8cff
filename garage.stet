// Simulates drivers hunting for spaces in a hospital garage.

import ./src/plan { BadPlan, Plan }

// Says whether a plan can be simulated.
export fn check_plan(plan: Plan) fails BadPlan { plan.check() }
