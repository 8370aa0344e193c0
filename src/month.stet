// One month's reconciliation.
import server/store
import ../share/periods { Period }

pub type Month { pub readonly period: Period }

pub Month is store.Row

pub fn Month.new(period: Period) -> Month { Month { period } }
