// The party and its scoring, and all that follows from them.
import /site/src/drawing/dye { dye }
import /site/src/rules/samples { Sample }
import /site/src/rules/scoring { Scoring }
import /site/src/rules/weave { weave }

pub var party = Sample.dispatch.party()
pub var scoring = Scoring {}

pub live seats = weave(@party.guests, @scoring)
pub live hues = dye(@seats)
