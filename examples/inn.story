# Is it safe for the innkeeper to mention the murder?
== road
Dusk finds you at a fork above the village.
-> mill: Go down to the mill
-> inn: Head for the lights of the inn

== mill
The miller lies among the flour sacks, murdered.
  + dead
-> inn: Run for help
  ? dead

== inn
"So you've seen what they did to the miller."
  ? dead

== cellar
"All is well at the mill."
  ! dead
