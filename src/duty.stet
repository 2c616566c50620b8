// The agency's limits on duty.
import json { Json }
import sql { Row }

pub type MaxDutyDays = Int where 1 <= it <= 365
pub type RestDays = Int where 1 <= it <= 365

// Someone may work `max_duty_days` between full rests, and a full rest is `rest_days` in a row.
pub data Limits is Json, Row { max_duty_days: MaxDutyDays, rest_days: RestDays }
