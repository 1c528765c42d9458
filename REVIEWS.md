# Reviews

Bugs 1, 2, 5 and 6 have been fixed. The owner kept the other two, and what the four questions ask about, as the limits that README.md lists.

## 2027-01-08, of cba0b36

I played the built page in Chromium by mouse, touch and keyboard, at phone and desktop sizes, and found four bugs. None is in how toads walk or are counted.

Places are in meters. "The winning plan" is Mill Lane's: a tunnel at 24, and fences (17, 8.5)-(23, 13.5), (31, 8.5)-(25, 13.5), (18, 23)-(23, 18.5) and (30, 23)-(25, 18.5).

### Bugs, worst first

**1. Done erases another tab's edit of the lane, while it says "Nothing will be lost."**

- Input: in tab A, press Make a lane and Edit the lane. Open tab B on the same lane, edit it, draw a wall (5, 8)-(12, 11), set the roll to 60, and press Done. Back in A, press Done, having changed nothing or only the name.
- Right: the wall and the roll stay, or A first warns that they'll go. README.md says that the editor says what will be lost, and A never touched the ground.
- Seen: A says "Nothing will be lost." After Done, the lane has no wall and a roll of 36 m in both tabs. Undo doesn't bring them back, and the save has no copy.

**2. After a replay, the map jumps in the middle of a drag, and the post lands meters away.**

- Input: on a 390 × 844 touch screen, build the winning plan, let the toads go, and press Skip. Scroll down just far enough to see the whole verdict. Drag the post at (30, 23), in several moves, to the spot on the screen where (32, 25) is.
- Right: the map stays still under the finger, and the post lands at (32, 25), as it does when the page isn't scrolled. The line under the map invites this very drag.
- Seen: once the drag begins, the map drops 63 px, about 8 m. The post lands at (32, 18.5), so the fence lies along the verge, and that plan is saved.
- With a mouse in a 1366 × 657 window, it lands at (32, 23), or at (32, 20) if the page is scrolled to the bottom. At 1536 × 730, with no scrolling, the map shifts 7 px sideways as the scroll bar goes, and it lands at (31.5, 25).

**3. Of two links that open together, one lane is lost without a word.**

- Input: open links to two different lanes in two new tabs, up to 20 ms apart, as "open all" does. Or open them a second apart on a first visit, while the page's files take 1.5 s to arrive and may be cached.
- Right: both lanes are added. README.md says that opening a link adds its lane, and changes none of your other lanes.
- Seen: only one lane was saved, in 10 of 10 tries of the first kind and 6 of 6 of the second. With three links at once, two were lost, and their tabs showed Mill Lane with no message. The link has left the address by then, so reloading doesn't help. With a fast load and 100 ms or more between them, both were always kept.

**4. A replay that's taken to its end during a drag gives no verdict, and saves no stars.**

- Input: on a touch screen with nothing saved, build the tunnel and the northern fences, let the toads go, and press Skip. Wind back to 20, and draw the southern fences. With one finger, drag the post at (30, 23) to (32, 24), and hold it. With another, slide "Time of night" to its end. Drag the post back to (30, 23), and let go. Pressing Skip by mouse or keyboard while the finger is down does the same.
- Right: either the clock waits during the drag, or the replay ends with three stars and a best of 29.1 m. The ticket says that the clock waits, and that stars and records are saved when a replay ends.
- Seen: the replay is at its end, with "Watch again" and 20, 0, 0 on both trips. There's no verdict, no star and no record, and a reload brings none.

### For the owner to decide

- **Should an unreadable save be announced?** With the last five characters cut from "progress", all eight lanes open with no stars or plans, and the page says nothing. The old text is kept under "progress.unread", where a player can't reach it. A damaged lane of your own also goes without a word.
- **Should the map's edge stop a toad?** On Three Ponds, draw (44, 5.5)-(48, 12). The easternmost toad follows it off the map, rounds the post out of sight, and comes back on the other side. So a fence or a wall that reaches the edge doesn't close the way.
- **Should a toad get through a half-meter gap?** On Mill Lane, draw (23.5, 13.5)-(26, 10) and then the winning plan. A toad that follows the western fence sees the other across the gap, and turns on the spot until it gives up. That's by the rules, and was rare: 37 of 87,900 walks stuck between two fences that don't touch.
- **Should a link's plan have to be one that can be drawn?** A link made by hand, with a tunnel at 24.001 and a post at (16.877, 8.5), opens. So its warden's plan may be one that no player can trace.

### Tried, with no fault found

- The proved rules: 87,900 walks over 2,490 random plans were the same in native code and in JavaScript. A separate checker found no fence crossed, no toad on the road, and no wrong mouth or star. The page showed the same counts for the 100 that I loaded into it.
- The 900 steps: a search for long walks on the eight lanes got no further than 615.
- Mending: 3,040 random steps, 1,169 of them mends of a paused replay, kept the time, the trip and the pause, and cost no star, record or best plan. I also mended while playing, and during another tab's saves.
- Shortcuts from the slider, a disabled button and a dialog; letting go outside the map; and full storage, which is announced.
- Links that were cut, opened twice, or had emoji, quotes and markup in the name.
- Twelve lanes, each with 72 toads, eight walls and 200 fences. A whole drag and its mend took half a second.

## 2027-01-08, second review, of c5530ba

I looked where the review above didn't: at what the picture tells a player, at phones held sideways, at the editor, and at walks on lanes of one's own. I found two more bugs, and saw both on the built page in Chromium. The code hasn't changed since that review, so I didn't try its four again.

### Bugs, worst first

**5. Toads walk through a joint that's drawn shut, and it costs a star.**

- Input: on Mill Lane, dig a tunnel at 24. Draw (17, 5.5)-(21, 12), and then (23, 13.5)-(20, 10), which ends on the first fence. Add the winning plan's other three: (31, 8.5)-(25, 13.5), (18, 23)-(23, 18.5) and (30, 23)-(25, 18.5). Let the toads go.
- Right: either the joint holds, or the map shows a gap. The post at (20, 10) is drawn on top of the first fence, with no grass between them, even at twice the size. Help says "To join two fences, draw the second one toward the first", and SPEC.md says that a toad never passes through.
- Seen: the four westernmost toads follow the first fence, go straight through that post, and come out behind the second fence. They're carried, so the way out is 16, 4, 0, for two stars. With the post at (19.5, 10), where the fences cross, it's 20, 0, 0 and three stars.
- Walls do it too. On Abbey Walls, dig at 27.5 and draw (28.5, 13.5)-(32.5, 9), whose post stands on the eastern wall's stones. Two toads go between them, and the way out is 6, 16, 2. With the post on the wall's end, at (32, 10), it's 8, 14, 2.
- The claim still holds, since it's about lines of no width, and in the first case those are 20 cm apart. But a toad is drawn 58 cm wide. I tried 2,942 such funnels on Mill Lane, each with a post drawn over the other fence's middle line but not crossing it. Toads went through 627 of them, and through a gap as small as 5 cm.

**6. On a phone held sideways, the map can fill the screen, and then the page can't be scrolled.**

- Input: open the page on an 844 × 390 touch screen, and flick gently up from above the map, to see the rest of it. The page comes to rest 289 px down. Swipe up to reach "Let the toads go", or down to get back.
- Right: the player can always get to the buttons, and trying to doesn't change the plan.
- Seen: the map is 828 × 552, so there's nothing else on the screen. Each swipe draws a fence and scrolls nothing, even in the 8 px margins. Three swipes used 18 m of the 36 m roll, and were saved. Undo is off the screen too. Two fingers don't scroll either, and a reload comes back to the same place.
- That's so anywhere from 231 to 393 px down, and it happens at 667 × 375 too. At 915 × 412 and 932 × 430, the map fits. These were Chromium's emulated phones, and not real ones.

### Tried, with no fault found

- The proved rules on lanes of one's own: 780,572 walks in JavaScript, over 15,047 random lanes and plans, many with woods and ponds at the map's edges. A separate checker found no fence or wall crossed, no toad on the road, no wrong mouth or star, and none turned back on open ground.
- The editor: 919 random steps in 224 edits, by mouse, touch and keyboard, with shortcuts in the middle of drags. Done saved the settings that were shown, and took just the pieces, stars and best plan that it had named. Cancel changed nothing, and nothing panicked.
- The page's counts after those edits matched the rules' in 117 replays. In one more, a tap on "Let the toads go" did nothing. That didn't happen again with the same steps, or in 40 more taps after a drag, so I don't count it.
- Typed settings such as "+50", "5e1", full-width digits and 23 nines, and names with invisible, right-to-left and broken characters.
- Going Back to a cached page, and waking a frozen tab, after newer work elsewhere. Storage that fills up and then has room again.
- A lane's own link, opened during its edit and after it, and then Back.
- Mending with reduced motion, and keys on the slider while one trip gives way to the next.
- Whether the toolbar wraps and moves the map as pieces are added, at widths from 320 to 1,100 px.
