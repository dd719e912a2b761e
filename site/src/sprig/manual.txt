# Getting started

## welcome: What Sprig does
Sprig is a small green box that looks after a greenhouse. It reads the soil and the air, and then opens valves, lifts vents and switches heaters, so that your plants get what they need while you are somewhere else.
It makes every decision by itself. If the network goes down, the tomatoes will never know.

## mounting: Mounting the controller
Screw the controller to a north-facing post at about chest height, out of direct sun and beyond the reach of the hose. The case shrugs off drips, but it will not survive a soaking.
Let each cable hang in a loop below the box, so that condensation falls to the floor instead of running into a socket.

## network: Joining your network
[1-2] Run an Ethernet cable from the controller to your router. Use outdoor cable, and bury it deeper than you dig.
[3-4] Hold the leaf button for five seconds, join the Wi-Fi network called Sprig Setup, and enter the password of your own network. An Ethernet cable works too.
[5-] Open the phone app and scan the code inside the lid. The app passes your Wi-Fi password to the controller. An Ethernet cable works too.
The status light turns from amber to green once the controller has an address.

## settings-file: Editing the settings file
[1-3] All settings live in {file} on the memory card. Write one to a line, and run {restart} to apply your changes.
[4-] All settings live in {file} on the memory card. Write one to a line. Sprig applies your changes as soon as you save the file.
> {dry} = 35
> {vent} = 24
> {heat} = 8
If a line makes no sense, Sprig keeps the last settings that worked and blinks its status light twice.

## dashboard: Opening the dashboard
The dashboard shows every reading and lets you work each valve by hand. Open the controller's address in a browser on the same network. If something else is using port 8080, choose another with {port}.
[3-] The dashboard asks for a password, which is printed inside the lid.
> {port} = 8090

[5-] ## phone-app: Using the phone app
The phone app shows the same readings as the dashboard, from anywhere. Invite a neighbor as a guest, and they can water a bed or open a vent without being able to change your settings.

# Watering

## valves: Connecting valves and drip lines
Each bed needs its own 24 volt valve. Wire one lead to a numbered terminal and the other to the common terminal, either way round.
Fit a filter ahead of the valves, and flush every drip line before you cap its end. One grain of sand is enough to block an emitter.

## dry-beds: Deciding when a bed is dry
Sprig waters a bed when its soil moisture falls below {dry}, a percentage from 0 for dust to 100 for mud. Start at 35, and adjust it after a week of watching the leaves.
- Succulents and Mediterranean herbs are happy at 15 to 20.
- Tomatoes and peppers like 35 to 40.
- Cucumbers and seedlings want 50 or more.
[2-] Each bed can have a value of its own, under the name of the bed.
[2-] > [cucumbers]
> {dry} = 50

## run-time: Limiting how long the pump runs
[1-2] A probe that has been pulled out of the soil reads dry forever. To prevent a flood, the pump stops after the number of minutes in {run_time}, however thirsty the bed looks.
[3-] A probe that has been pulled out of the soil reads dry forever. To prevent a flood, the pump stops after the number of seconds in {run_time}, however thirsty the bed looks.
[1-2] > {run_time} = 10
[3-] > {run_time} = 600
[4-] A bed that reaches the limit three times in a row is shut off until you have looked at it.

## by-hand: Watering by hand
Press the leaf button once to water every bed for two minutes, and press it again to stop. This works even when the settings file is broken, so it is a good way to test new plumbing.

[4-] ## pulse: {pulse} for heavy soil
Clay and dried-out compost shed water faster than they absorb it. {pulse} splits one long watering into short bursts, with a ten minute rest after each, so that the water sinks to the roots instead of running down the path.

[3-] ## rain: Skipping outdoor beds after rain
With a rain gauge attached, Sprig leaves outdoor beds alone for a day once the rainfall passes {rain}, in millimeters. Beds under glass are watered as usual.
[6] Sprig also reads the weather forecast, and holds off if heavy rain is due within six hours.
> {rain} = 5

[2-] ## tank: Drawing from a water tank
Fit a float sensor to your tank or rain barrel. When the water drops to the percentage in {tank}, Sprig stops the pump so that it never runs dry, and sends you an alert.
[5-] If you have a mains valve too, Sprig switches to it until the tank has refilled.
> {tank} = 15

## away: Leaving the greenhouse in {away}
Turn on {away} before a trip. Sprig waters a little less and only at dawn, which slows growth and makes the water last.
[3-] Give it the date of your return, and it goes back to the usual routine the day before.
[5-] {away} also opens the vents earlier on hot mornings, since nobody is there to prop the door.
Pick every zucchini before you go, however small it looks.

[6] ## feeding: Adding liquid feed
A dosing pump can mix fertilizer into the water. Give each bed a recipe in milliliters per liter, and Sprig rinses the line with plain water afterward so that salts never build up in the emitters.

# Heat and air

## vents: Opening the roof vents
The roof vents begin to open when the air temperature passes {vent}, in °C, and close again two degrees below it. That gap keeps the motors from fidgeting whenever a cloud goes by.
[3-] Vents open in four steps, so a mild day gets only a crack of air.
[5-] If the vents are wide open and the temperature is still rising, the fans start.
> {vent} = 24

[2-] ## wind: Closing up in high wind
An open vent is a sail. When gusts pass {wind}, in kilometers an hour, Sprig shuts every vent and keeps it shut for twenty minutes, however hot it gets inside.
> {wind} = 45

## heating: Heating at night
The heater comes on when the temperature falls below {heat}. Each extra degree adds about a tenth to the heating bill, so choose the lowest that your plants will put up with.
[4-] A heat mat can have its own probe and its own value, which is far cheaper than warming all the air for one tray of seedlings.
> {heat} = 8

## frost: {frost}
{frost} is the last line of defense on a freezing night. At 2 °C it closes the vents, stops all watering and runs the heater flat out, whatever your other settings say.
[3-] It also watches how fast the temperature is falling, and starts early on clear, still evenings.

## heater-safety: Using heaters safely
Never wire a heater straight to the controller. Use a relay that is rated for the load, on a circuit with a ground fault breaker, and keep fleece and dry leaves a meter away.
Gas and paraffin heaters need fresh air. Leave one low vent that Sprig cannot close.

[2-] ## misting: Misting and humidity
Sprig runs the misters in five second puffs until the humidity reaches {mist}. Misting stops two hours before sunset, because leaves that stay wet overnight invite mold.
> {mist} = 70

[5-] ## co2: Enriching the air with carbon dioxide
On bright mornings, plants in a closed greenhouse can use up the carbon dioxide by ten o'clock. Sprig tops it up from a cylinder as far as {co2}, in parts per million, and shuts the gas off whenever a vent or the door is open.
> {co2} = 900

# Light and seasons

## location: Setting your location
Sprig works out sunrise and sunset from your latitude and longitude. The nearest town is close enough. Until you set a location, it assumes that the sun rises at six and sets at six.

[2-] ## lamps: Running grow lamps
[2] Grow lamps come on at sunset and stay on for the number of hours in {day}. Most plants need at least six hours of darkness, so resist the urge to run them all night.
[3-] Grow lamps come on before sunrise, to stretch the day to the number of hours in {day}. Most plants need at least six hours of darkness, so resist the urge to run them all night.
[2] > {day} = 4
[3-] > {day} = 14
[5-] Dimmable lamps fade out as the daylight grows.

[4-] ## shade: Drawing the shade cloth
A motorized shade cloth closes when the light has stayed above {shade} for ten minutes. On winter nights it closes again, to hold the heat in like a blanket.
> {shade} = 60000

[1-3] ## moon: Sowing by the {moon}
The {moon} on the dashboard shows the phase of the moon, and suggests days for sowing roots, leaves and fruit. It is only advice, and never changes when Sprig waters.

## winter: Shutting down for winter
Before the first hard frost, turn off the water, open every valve and let the pipes drain. Bring the pump indoors. Leave the controller powered, since its own warmth keeps the damp out.

# Sensors

## probes: Placing soil probes
Push each probe in at the depth of the roots, about a hand's width from the nearest emitter, and firm the soil around it. A probe right under a drip thinks that the whole bed is soaked.

## thermometer: Placing the thermometer
Hang the thermometer in the middle of the greenhouse, level with the tops of the plants, inside its white shield. In direct sun it reads the temperature up to ten degrees too high.

## calibrating: Calibrating a probe
Every soil is different, so calibrate a probe whenever you move it to another bed. Run {calibrate}, hold the probe in dry air, and then stand it in a jar of soaked soil.
> {calibrate} tomatoes
[4-] Sprig reminds you to do this again each spring.

[2-] ## wireless: Adding wireless sensors
Run {pair} and press the button on the sensor within a minute. Glass hardly weakens the signal, but a full water tank blocks it completely.
[2-3] One controller can listen to eight wireless sensors.
[4-] One controller can listen to thirty-two wireless sensors.
> {pair} cold-frame

## sampling: Choosing how often to measure
Sprig reads every sensor once a minute. To change that, set {poll} to a number of seconds.
[2-] Wireless sensors last about a year on one battery at that pace, and three years at one reading every five minutes.
> {poll} = 300

[6] ## camera: Watching for pests with a camera
Point a camera at a yellow sticky trap, and Sprig counts the whitefly and aphids on it every morning. You get an alert when the count doubles. The pictures also make a fine time-lapse of the season.

# Alerts

## email: Getting alerts by email
Sprig sends an email when the greenhouse is too hot or too cold, when a sensor goes silent, and when {frost} starts. It sends another when all is well again.
[3-] Alerts that arrive within five minutes of each other are gathered into one message.

[1-4] ## sms: Getting alerts by text message
To have urgent alerts sent to your phone as text messages, put the address that your SMS provider gave you in {sms}. Sprig sends no more than ten a day.

[5-] ## push: Getting push notifications
The phone app shows each alert as a push notification, with a button that deals with it, such as Open vents or Stop pump. Guests get them only while {away} is on.

[2-] ## quiet: Silencing alerts overnight
Alerts that can wait are held during {quiet}, and delivered together in the morning. A frost or a flood will still wake you.
> {quiet} = "22:00-07:00"

[4-] ## webhooks: Calling other systems with webhooks
Sprig can post each alert to a web address as JSON, to ring a bell in the kitchen or write to the family chat. A webhook that fails is tried again every minute for an hour.

# Records and backups

## history: Keeping a history of readings
Sprig keeps every reading for the number of days in {keep}, and draws them as charts on the dashboard.
[1-3] Older readings are deleted at midnight.
[4-] Older readings are thinned to one an hour and kept for good, so you can compare this spring with the last.
> {keep} = 90

## exporting: Exporting to a spreadsheet
Run {export} to write the history as a CSV file, with a row for each reading and a column for each sensor.
> {export} readings.csv

## backups: Backing up your settings
Memory cards do not enjoy life in a greenhouse. Run {backup} after any change that you would hate to repeat, and keep the file somewhere dry.
[3-] Sprig also makes a backup by itself every Sunday, and keeps the latest four.
> {backup} spring.sprig

## upgrading: Upgrading to a new release
Run {backup} first, and choose a mild day when you will be at home. Then run `sprig upgrade`. The valves stay shut for about five minutes while the controller starts again.
[2-] To see which of your settings would be renamed, without changing anything, add {trial}.
[2-] > sprig upgrade {trial}

[3-] ## journal: Writing a garden journal
Note what you sowed, fed and picked, and each entry appears on the charts beside the readings for that day.
[5-] Entries that you write in the phone app can include photos.

# Troubleshooting

## status-light: Reading the status light
- Steady green means that all is well.
- Amber means that the controller is looking for the network.
- Two blinks mean a mistake in the settings file.
- Red means that a valve or a motor is drawing too much current. Unplug the controller before you touch the wiring.

## stays-dry: A bed stays dry
Press the leaf button. If no water comes, check the tap, the filter and the valve, in that order. If water does come, the probe is probably sitting in a wet spot, or {dry} is too low.
[3-] For an outdoor bed, check that a sprinkler is not filling the rain gauge.

## dripping: A valve keeps dripping
There is almost always grit under the diaphragm. Turn off the water, unscrew the top of the valve and rinse each part. Mind the spring, which is small and keen to live in the gravel.

## power-cut: After a power cut
Valves close by themselves when the power fails, but vents stay where they are. When the power returns, Sprig measures everything afresh and carries on. A coin battery keeps its clock right for up to a month.

## restarting: Restarting a stuck controller
If the dashboard stops answering, run {restart}. The controller closes its valves, turns itself off and comes back within a minute. Your settings and history are kept.

## erasing: Erasing everything
Before you give a controller away, run {erase}. It deletes all settings, passwords and history, and there is no way to undo it.
[5-] You are asked to type the name of the greenhouse first.

## slugs: Slugs in the case
The controller is warm, dark and dry, and slugs find it irresistible. Plug any cable holes that you are not using. The warranty covers a great deal, but it does not cover slugs.
