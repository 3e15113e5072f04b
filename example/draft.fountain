Title: The Last Train to Margate

INT. BOARDING HOUSE KITCHEN - MORNING #23#

Steam everywhere. MARA stacks plates nobody has used.

MARA
The kettle has boiled twice and nobody has
come down for it.

JO
They're all at the station.

EXT. BOARDING HOUSE ROOF - DAWN

Jo climbs out between the chimneys.

JO
~Over the chimneys, under the moon
~Monday is coming a lifetime too soon

INT. ATTIC - NIGHT

MARA
Come in before you wake the gulls.

EXT. PLATFORM TWO - DAY #26#

The company waits with its luggage.

COMPANY
~All aboard, all aboard
~For the life we can't afford
