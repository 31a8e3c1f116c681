// Makes a whole plan for a site. Everything that's printed or drawn comes from a Plan.
import ./cabling { Run }
import ./fit
import ./layout
import ./room { Room }
import ./search
import ./site { Site, Spot }
import ./stacking { Stacking }

pub type Plan {
  pub readonly site: Site,
  pub readonly spots: List<Spot>,
  pub readonly runs: List<Run>,
}
  claim layout.is_safe(@site, @spots)
  claim cabling.is_well_cabled(@site, @spots, @runs)

pub fn make(site: Site, options: search.Options) -> Plan {
  claim if succeeds { result.site == site }

  room = Room(site)
  stacking = Stacking(site, room, fit.share_out(site, room))
  for_layout(site, search.best_layout(site, room, stacking, options))
}

pub fn for_layout(site: Site, take spots: List<Spot>) -> Plan {
  claim if succeeds { result.site == site and result.spots == old spots }

  if not layout.obeys_rules(site, spots) { panic("the search only proposes safe layouts") }
  runs = cabling.lay(site, spots)
  Plan { site, spots, runs }
}
