stet 55 sha384:26ddffcae810c9e652173bd82c143449b901fbec22662ef3d37be99e9c436ea6b13803723d2f2c6d0cbd96cded67af8a

// All that this program may access. If its code needs more, stet check says what to add.
limits src/main.stet
  may listen on ($HOST or 127.0.0.1):($PORT or 8080)
  may connect to $DATABASE_URL

  // Each table is declared once, and a statement can only reach it through that module.
  only src/access, src/apps, src/history, src/register may use server/tables
  nobody may use db.unchecked

  // An approval is only added or renewed by a `Change`. src/main.stet claims who may ask for one.
  only src/changes may use src/sharing.Account.approve, src/sharing.Account.renew
  only src/register may use src/sharing.Account.new
