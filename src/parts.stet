// A measured lens or spacer.
import ./names { Name, Serial }

pub const max_measurements = 16

// How far a measurement is from its nominal value, in whole units of the workshop's choosing.
pub type Deviation = Int where -1_000_000 <= it <= 1_000_000
pub type Deviations = Map<Name, Deviation> where it.size <= max_measurements

// Each measuring of any part gets a higher revision than all those before it.
pub type Revision = Int

pub data Part { kind: Name, deviations: Deviations, revision: Revision }

// Names one measuring of one part.
pub data Stamp { serial: Serial, revision: Revision }
