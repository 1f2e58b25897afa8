# Picked Pallet Stack Check

Judges a mixed pallet's stacking plan for crushing, overhang and separation of goods.
