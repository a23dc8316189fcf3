// The rules of sharing, as plain values with no database.
import json { Json }
import sql { Row }

pub type DataType = details | balances | transactions | standing_orders | direct_debits | statements
pub DataType is Json
pub DataType is Row
