// Stations drawn as a strip map, like the one over a carriage door.
pub view Route(stations: [Text]) {
  <ol class="route">
    for i, station in stations key i { <li>{station}</li> }
  </ol>
}
