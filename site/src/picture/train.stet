// The train, which is drawn with its nose at the origin, heading along x.
import ../rules/market { Track }
import ./ground

pub view Train(track: Track, nose: F64) {
  <g transform={ground.along(track)}>
    <g class="train" transform="translate({nose.round_to(2)} 0)">
      <path class="beam" d="M0 -1.6L9 -3.6V3.6L0 1.6Z"/>
      <rect class="gangway" x="-22" y="-2.2" width="3" height="4.4"/>
      <g transform="translate(-20.5 0)"><Car/></g>
      <g transform="translate(-20.5 0) scale(-1 1)"><Car/></g>
      <circle class="headlight" cx="-0.55" cy="-1.3" r="0.42"/>
      <circle class="headlight" cx="-0.55" cy="1.3" r="0.42"/>
    </g>
  </g>
}

// The train is two of these back to back, each with a cab at its far end.
view Car() {
  <path class="body" d="M0.5 -4.6H16.5Q20.5 -4.6 20.5 -1.5V1.5Q20.5 4.6 16.5 4.6H0.5Z"/>
  <path class="livery" d="M0.5 -4.05H16M0.5 4.05H16"/>
  <path
    class="windshield"
    d="M16.6 -3.5Q19.2 -3.3 19.2 -1.2V1.2Q19.2 3.3 16.6 3.5Q17.7 0 16.6 -3.5Z"
  />
  <rect class="roof" x="1" y="-3.3" width="15" height="6.6" rx="1"/>
  <path class="ribs" d="M1.6 -2.4H15.4M1.6 2.4H15.4"/>
  for i, x in [4.0, 8.5, 13.0] key i {
    <rect class="vent" x={x - 1.5} y="-1.5" width="3" height="3" rx="0.5"/>
    <circle class="fan" cx={x} r="0.75"/>
  }
}
