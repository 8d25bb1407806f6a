// The day that's being played, its routines, and the service that those lead to.
import ./rules/days { Day }
import ./rules/service { run }

pub var day = Day.monday

pub live setup = @day.setup()
pub live plan = @day.managers_plan()
pub live service = run(@setup, @plan)
