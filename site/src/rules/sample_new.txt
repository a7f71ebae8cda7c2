# Marlowe Boatyard, a made-up customer: the new host
nadia@marlowe.example      mailbox
tomas@marlowe.example      mailbox
priya@marlowe.example      mailbox
wen@marlowe.example        mailbox
june@marlowe.example       mailbox
oskar@marlowe.example      mailbox    oskar@homemail.example
margit@marlowe.example     deleted
invoices@marlowe.example   alias      accounts@marlowe.example
accounts@marlowe.example   alias      margit@marlowe.example
support@marlowe.example    alias      help@marlowe.example
help@marlowe.example       alias      support@marlowe.example
sales@marlowe.example      group      nadia@marlowe.example, oskar@marlowe.example
careers@marlowe.example    alias      nadia@marlowe.example
press@marlowe.example      alias      nadia@marlowe.example
media@marlowe.example      alias      comms@marlowe.example
comms@marlowe.example      forward    brand@marlowe.example
brand@marlowe.example      alias      marketing@marlowe.example
marketing@marlowe.example  group      nadia@marlowe.example, wen@marlowe.example
hello@marlowe.example      alias      reception@marlowe.example
reception@marlowe.example  forward    june@marlowe.example
*@marlowe.example          catch-all  reception@marlowe.example
