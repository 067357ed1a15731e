// What the browser keeps from one visit to the next.
import json { Json }
import ./final { Final }
import ./scorecard { Scorecard }

// A page gets no warning that it can rely on before it closes. So both games are always kept as
// they'd stand if they were left now.
pub data Record { practice: Scorecard, final: Final }

pub Record is Json

pub fn Record.new() -> Record { Record { practice: Scorecard(), final: Final() } }
