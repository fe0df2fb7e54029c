# Impossible Robot Parts

`robot-check` looks for the mistakes in a URDF model that make a simulated robot topple or fly apart.
