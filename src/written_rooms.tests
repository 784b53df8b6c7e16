// The smallest room, which many tests add to, and a way to start a run of any room.
import ./model { Inlet, Model, temperature_of }
import ./room_file

// Without its unit it warms one degree a minute, so its rack overheats after five.
pub const closet = """
  zone closet start=22C mass=600kJ/K
  unit crac zone=closet capacity=20kW
  rack a1 zone=closet heat=10kW limit=27C
  """

// Reads a room, and returns its model once its first unit has failed, and its racks' inlets.
pub fn with_first_unit_failed(text: Str) -> (Model, List<Inlet>) {
  room = room_file.parse(text)
  inlets = room.racks.map(rack => Inlet { zone: rack.zone, limit: temperature_of(rack.limit) })
  (Model.for_trial(room, :unit(0)), inlets)
}
