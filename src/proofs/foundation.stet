// Lemmas for the claims in foundation.stet.
part of foundation

proof fn oldest_closes_first(foundation: Foundation) {
  require foundation.has_motions_in_order()
  claim if foundation.open.is_empty()
      or foundation.today <= foundation.motions[foundation.open[0]].closes {
    foundation.is_up_to_date()
  }

  spec all = foundation.motions.entry_list()
  prove every at in 0..foundation.open.size {
    identical(
      foundation.motions.get(foundation.open[at]),
      some(all[foundation.closed_count() + at].value),
    )
  }
}
