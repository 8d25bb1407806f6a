// Tests give their routines as in a link.
import ./cards { Plan }

pub fn plan_of(code: Str) -> Plan { Plan.from_code(code) else panic("the code is valid") }
