Kettle Pass westbound: open tonight?

BigRigRita — Jan 6, 2027 1:42 pm
Heading west over Kettle Pass tonight with 44,000 lbs of apples. First winter on this route. Is the pass open, and how bad is the grade on the west side?

Old Hank — Jan 6, 2027 1:51 pm
> how bad is the grade on the west side
Seven percent for six miles. Pick your gear at the summit and stay in it. The plows quit at dusk, so be ready to hang iron.

Marisol — Jan 6, 2027 1:58 pm
Came over an hour ago, Rita. Open both ways, but there's black ice below the north tunnel where the sun never reaches. Take it slow.

Tuck77 — Jan 6, 2027 2:04 pm
> be ready to hang iron
Speaking of tire chains, are cables legal up there? My company only issues cables and I don't trust them.

DieselDan — Jan 6, 2027 2:11 pm
@Tuck77 legal, yes, but cables snap on hardpack. Get square-link tire chains with cam tighteners, even if you have to buy them yourself.

NightOwlPete — Jan 6, 2027 2:15 pm
[quote=Marisol]black ice below the north tunnel[/quote]
Can confirm. A reefer jackknifed there Tuesday and shut both lanes. I sat it out at the Blue Moose.

Flatbed Joe — Jan 6, 2027 2:22 pm
> I sat it out at the Blue Moose
That diner is still going? Their huckleberry pie got me through my divorce.

Tuck77 — Jan 6, 2027 2:26 pm
Those chains run $300 a set, Dan. Do the cam tighteners really matter, or will bungees do?

Priya — Jan 6, 2027 2:31 pm
New owners, same pie. The diner does a chicken fried steak now that's the size of a mudflap.

BigRigRita — Jan 6, 2027 2:37 pm
Old Hank wrote:
> Pick your gear at the summit and stay in it.
Which gear? I've got a ten-speed and a weak jake.

DieselDan — Jan 6, 2027 2:40 pm
> will bungees do
Right up until a loose chain takes your fender off. Spend the money on cams.

Marisol — Jan 6, 2027 2:48 pm
“The size of a mudflap” is no joke, I got two meals out of it. Only trouble with that diner is the lot holds nine trucks and it's full by four.

Flatbed Joe — Jan 6, 2027 2:55 pm
> it's full by four
Parking is a mess on that whole corridor since the state shut the Elk Creek rest area. Where does anybody park overnight?

Old Hank — Jan 6, 2027 3:02 pm
> I've got a ten-speed and a weak jake
Fifth, 25 mph, and let them honk. The runaway ramp is at milepost 33 if you smell brakes.

Priya — Jan 6, 2027 3:09 pm
Joe, the fairgrounds in Alder let you park overnight for ten dollars. Plowed gravel, lights, and a gate. No parking on the shoulder, they ticket.

NightOwlPete — Jan 6, 2027 3:12 pm
Second that. Go down in whatever you'd climb it in, and take it slow.

Tuck77 — Jan 6, 2027 3:30 pm
> Spend the money on cams.
Sold. Picking up the chains today.

> the fairgrounds in Alder let you park
Is there room there to practice hanging them?

DieselDan — Jan 6, 2027 3:41 pm
Good plan, Tuck. Practice hanging them in daylight, and lay the chains out flat first. Hooks face away from the tire.

Flatbed Joe — Jan 6, 2027 4:05 pm
> ten bucks to park at the Alder fairgrounds
That's the first good parking news I've had all winter.

Marisol — Jan 6, 2027 5:20 pm
Just posted by the DOT:
> Kettle Pass closes at 9 pm for avalanche control. Expect a two-hour delay.
So not open all night after all, Rita. Plan your route around it.

BigRigRita — Jan 6, 2027 5:34 pm
> closes at 9 pm for avalanche control
Then I'll wait it out. Priya, I'll be at the fairgrounds in Alder. And I expect that "huckleberry pie" to live up to the talk.

Priya — Jan 6, 2027 5:50 pm
> got me through my divorce
Get to the diner before noon, then. After that they're down to pumpkin pie, and that won't get you through anything.

Old Hank — Jan 6, 2027 6:15 pm
> take it slow
Ought to be painted on every windshield.

BigRigRita — Jan 7, 2027 1:20 am
Down the other side in fifth, brakes cold, every apple accounted for. Never needed the ramp. Thanks, Hank.
