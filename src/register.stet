// The stored accounts and their holders. Only this module can write those tables.
import error
import json { Json }
import sql { Row }
import server/db { Tx }
import server/row_ids { Id }
import server/tables
import ./access { PartyId }

pub type Accounts {}
Accounts is tables.Shared { name = "account" }

pub Accounts is row_ids.Table {
  Key = Int
  fn column() -> row_ids.Column { Accounts.whole().ids_in("id") }
}

pub type AccountId = Id<Accounts>

// `number` is what the bank and its customers call the account.
pub data AccountRow is Json, Row { id: AccountId, number: Text }

data Holder is Row { account_id: AccountId, customer_id: PartyId }
Holder is tables.Shared { name = "holder" }

pub fn accounts() -> sql.Rows<Accounts> { Accounts.rows().read_only() }

pub fn open_account(edit tx: Tx, number: Str, holder_ids: [PartyId]) -> AccountRow {
  account = tx.execute_one<AccountRow>("""
    insert into {Accounts.rows()} (number) values ({number})
    on conflict (number) do nothing returning *
    """)
    else fail error.conflict("An account already has that number.", code: "number_taken")

  holders = Set.of(holder_ids).map(customer_id => Holder { account_id: account.id, customer_id })
  _ = tx.insert_all(Holder.rows(), holders)
  account
}
