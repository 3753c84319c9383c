// Values that the tests of the rules share.
import ./household { Household }

pub const imp = Household { head: :horns, eyes: :one_eye, body: :wings, feet: :one_foot, pet: :bat }
