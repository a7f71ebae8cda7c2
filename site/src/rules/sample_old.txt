# Marlowe Boatyard, a made-up customer: the old host
nadia@marlowe.example      mailbox
tomas@marlowe.example      mailbox
priya@marlowe.example      mailbox
wen@marlowe.example        mailbox
june@marlowe.example       mailbox
oskar@marlowe.example      mailbox
margit@marlowe.example     forward    priya@marlowe.example
felix@marlowe.example      deleted
invoices@marlowe.example   alias      accounts@marlowe.example
accounts@marlowe.example   alias      margit@marlowe.example
support@marlowe.example    alias      help@marlowe.example
help@marlowe.example       group      tomas@marlowe.example, wen@marlowe.example
sales@marlowe.example      group      nadia@marlowe.example, oskar@marlowe.example
hr@marlowe.example         alias      nadia@marlowe.example
press@marlowe.example      alias      media@marlowe.example
media@marlowe.example      alias      comms@marlowe.example
comms@marlowe.example      forward    brand@marlowe.example
brand@marlowe.example      alias      marketing@marlowe.example
marketing@marlowe.example  group      nadia@marlowe.example, wen@marlowe.example
hello@marlowe.example      alias      reception@marlowe.example
reception@marlowe.example  forward    june@marlowe.example
