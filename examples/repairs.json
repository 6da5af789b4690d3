[
  [{"text": "Repairs at Mill Lane, first quarter", "span": 4}],
  ["Site", "Work done", "Follow-up", "Cost"],
  ["Boiler room", "Drained the heating loop, replaced the seized pump and both valves, flushed out ten years of sludge, refilled with inhibitor and bled every radiator in the building", "None", "$2,140.00"],
  ["Roof", "Cleared the gutters", "Two slates are cracked, so book a roofer before winter", "$180.00"],
  ["Flat 2", "Fitted a new front door lock", "Send spare keys to the agent and the tenant", "$95.50"],
  ["Car park", "Repainted the bays", "Ask the council about the blocked drain by the gate", "$410.00"],
  [{"text": "Total, before the insurer's share is taken off", "span": 3}, "$2,825.50"]
]
