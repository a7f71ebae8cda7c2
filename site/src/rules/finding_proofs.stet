part of finding

proof fn refused_mail_goes_nowhere(host: Host, address: Str) {
  claim if host.refuses(address) { not host.has_reader(address) and not host.loops(address) }

  if not host.refuses(address) { return }
  prove every hops: Hops {
    every stop: Text { host.leads(address, stop, hops.count) == (stop == address) }
  } by {
    stays_put(host, address, hops.count)
  }
}

proof fn stays_put(host: Host, address: Str, hops: Int) {
  require host.refuses(address)
  claim every stop: Text { host.leads(address, stop, hops) == (stop == address) }

  if hops > 0 { stays_put(host, address, hops - 1) }
}
