Amara
0:20 start Find a bike nearby
0:24 visit Map
0:58 visit Station
1:10 completed
1:40 start Buy a day pass
1:48 visit Map
2:05 problem Looks for passes under Account
2:09 quote Anything to do with money is in my account, surely.
2:16 visit Account
2:44 visit Passes
3:10 visit Payment
3:22 problem Deposit looks like the price
3:27 quote Fifty-five pounds? It said five a second ago.
4:02 completed
4:30 start Unlock the bike
4:36 visit Station
4:51 visit Unlock
5:08 problem Can't find the code on the bike
5:15 note Checks the saddle, the frame and the dock, in that order.
5:52 hint Have a look at the handlebars.
6:10 visit Ride
6:18 completed
6:45 start Get a receipt for the ride
6:55 visit Account
7:12 visit Receipts
7:25 completed
7:50 end

Ben
0:15 start Find a bike nearby
0:19 visit Map
0:37 problem Reads free docks as free bikes
0:41 quote This one's got twelve, so that's plenty.
0:50 visit Station
1:02 stumble confused
1:15 visit Map
1:34 visit Station
1:45 completed
2:10 start Buy a day pass
2:21 visit Passes
2:48 visit Payment
3:01 problem Deposit looks like the price
3:06 note Goes to press Back, and then reads the small print aloud.
3:30 problem Unsure what will be charged today
3:34 quote So do I get that back, or is it gone?
4:05 completed
4:35 start Unlock the bike
4:42 visit Station
4:55 visit Unlock
5:20 visit Ride
5:26 completed
5:55 start Get a receipt for the ride
6:08 visit Help
6:40 stumble frustrated
7:05 visit Map
7:35 gave_up
7:42 quote I'd just send a screenshot of my bank statement.
8:05 end

Chloe
0:25 start Find a bike nearby
0:28 visit Map
0:49 visit Station
1:03 completed
1:30 start Buy a day pass
1:35 visit Map
1:52 problem Looks for passes under Account
1:55 note Her thumb passes right over the ticket icon.
2:01 visit Account
2:38 visit Help
3:05 hint What do you think the ticket icon does?
3:14 visit Passes
3:36 visit Payment
3:47 problem Unsure what will be charged today
3:52 quote I wouldn't press this with my own card.
4:30 completed
5:00 start Unlock the bike
5:07 visit Station
5:19 visit Unlock
5:40 problem Can't find the code on the bike
5:44 quote Scan what, though? There are three stickers.
6:25 visit Ride
6:31 completed
7:00 start Get a receipt for the ride
7:09 visit Account
7:21 visit Receipts
7:38 problem Share icon isn't seen as download
7:45 note Long-presses the receipt, expecting a Save option.
8:20 completed
8:45 end

Dev
0:18 start Find a bike nearby
0:22 visit Map
0:44 problem Reads free docks as free bikes
0:50 note Picks the pin with the largest number, which is an empty station.
1:20 hint What might the number on the pin mean?
1:41 visit Station
1:52 completed
2:20 start Buy a day pass
2:26 visit Map
2:39 problem Looks for passes under Account
2:43 visit Account
3:10 visit Passes
3:31 visit Payment
3:40 problem Deposit looks like the price
3:45 quote That's more than a taxi.
4:20 gave_up
4:55 start Unlock the bike
5:03 visit Station
5:16 visit Unlock
5:27 stumble hesitated
5:49 visit Ride
5:55 completed
6:10 note Had to leave early, so we skipped the last task.
6:25 end

Elif
0:12 start Find a bike nearby
0:15 visit Map
0:33 visit Station
0:44 completed
1:10 start Buy a day pass
1:22 visit Passes
1:45 visit Payment
2:15 completed
2:40 start Unlock the bike
2:47 visit Station
2:58 visit Unlock
3:20 problem Can't find the code on the bike
3:26 quote I feel like I'm stealing it.
3:48 visit Help
4:25 hint Have a look at the handlebars.
4:33 visit Unlock
4:50 visit Ride
4:56 completed
5:25 start Get a receipt for the ride
5:36 visit Help
6:02 visit Account
6:15 visit Receipts
6:30 completed
6:55 end
