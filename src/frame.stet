// One frame, and how far its repair has come.
import server/store
import ./refusal { Refusal }
import ./survey { Survey }

// A repair goes from survey to work to reassembly, and finishing it leads back to survey.
pub type Mode = survey | work | reassembly

pub type Frame { pub readonly survey: Survey = Survey(), pub readonly mode: Mode = :survey }

pub Frame is store.Row, Equal

pub fn Frame.new() -> Frame { Frame {} }

pub fn Frame.edit_survey(edit self, change: fn(edit Survey) fails Refusal) { change(edit @survey) }
