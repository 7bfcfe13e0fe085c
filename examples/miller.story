# A small mystery. Is it safe for the innkeeper to mention the murder?

== road
Dusk finds you at a fork above the village.
The mill wheel below has stopped turning.
  + wheel_stopped
-> mill: Go down to the mill
-> inn: Head for the lights of the inn

== mill
The miller lies among the flour sacks, murdered.
  + miller_dead
-> inn: Run for help
-> loft: Climb to the loft

== loft
A brass key glints in the straw.
  + brass_key
-> mill: Climb back down

== inn
The innkeeper looks up from her ledger.
"So you've seen what they did to the miller."
-> square: Follow the shouting outside

== square
The constable announces that the miller has been murdered.
  + miller_dead
"Nobody leaves until I know who killed him."

# No choice leads here yet.
== cellar
The constable's coat is white with flour.
  + constable_guilty
-> square: Confront him
