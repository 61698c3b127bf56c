// The market that's being played, and the player's plan for it.
import ./rules/inspection { Fault }
import ./rules/markets { markets }
import ./rules/scene { Scene }

pub live market = markets[0]
pub live plan = @market.starting_plan()
pub live scene = Scene(@market, @plan)
pub live faults = inspection.faults(@scene)

// The fault whose row in the list is being pointed at.
pub var spotlight: Fault? = none

pub fn shine_on(fault: Fault?) { @spotlight = fault }
