// Engineers enter closures. Planners enter trains, and announce revised journeys.
pub type Team = engineers | planners
