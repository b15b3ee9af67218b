# Inside a Catalyst Pellet

A command that traces the steady states of a porous catalyst pellet, and chooses how deep to place its metal.
