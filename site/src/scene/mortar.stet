import ../rules/yard { Player }

// Draws a mortar with the middle of its foot at the origin. The two woods are carved differently,
// so they can be told apart without their colors.
pub view MortarShape(owner: Player) {
  <g class="wood {owner.name}">
    <path
      class="body"
      d="M-27 0Q-30 0-28-4L-18-13V-16C-29-20-35-30-35-42Q-35-45-32-45H32Q35-45 35-42C35-30 29-20 18-16V-13L28-4Q30 0 27 0Z"
    />
    <path
      class="shade"
      d="M22-45H32Q35-45 35-42C35-30 29-20 18-16V-13L28-4Q30 0 27 0H17L10-13V-16C18-22 22-32 22-45Z"
    />
    <path class="rim" d="M-33-42.5H33M-17-14.5H17"/>
    if owner == :clay {
      <path class="carving" d="M-24-33L-18-26L-12-34L-6-26L0-34L6-26L12-34L18-26L24-33"/>
    } else {
      for step in -2..=2 { <circle class="stud" cx={step * 11} cy="-30" r="2.8"/> }
    }
  </g>
}

// Draws Nsoromma, the adinkra star, with its middle at the origin and a radius of 10.
pub view StarShape() {
  <path d="M0-10L1.9-4.6L7.1-7.1L4.6-1.9L10 0L4.6 1.9L7.1 7.1L1.9 4.6L0 10L-1.9 4.6L-7.1 7.1L-4.6 1.9L-10 0L-4.6-1.9L-7.1-7.1L-1.9-4.6Z"/>
}
