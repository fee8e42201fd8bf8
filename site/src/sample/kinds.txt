92 | game puzzle logic | Sudoku Nonogram Kakuro Grid | Fill the grid by logic alone / Daily sudoku with hints that teach / Number puzzles that never need a guess
88 | game puzzle word | Words Letters Anagram Lexicon | Find the hidden word in six guesses / A crossword for every morning / Untangle anagrams against the clock
84 | game puzzle tiles | Tiles Blocks Merge Mosaic | Slide and merge tiles until the board is full / Clear rows of falling blocks / Match three tiles to restore a garden
80 | game puzzle physics | Marbles Bridges Pulleys Tumble | Build bridges that have to hold / Roll a marble home with ramps and springs / Cut ropes and let gravity do the rest
52 | game board | Go Checkers Backgammon Reversi | Classic board games against the computer / Pass the phone and play with a friend / Play go on boards of any size
46 | game board | Chess Gambit Rook Knight | Play chess against a patient engine / Study chess openings move by move / Chess by post, a move a day
14 | game puzzle | Tactics Checkmate Endgame | Thousands of chess problems, from mate in one / Sharpen your chess tactics
8 | game | Clock Scoresheet | A chess clock with increments / Record your chess games at the club
44 | game card | Solitaire Hearts Rummy Spades | Forty kinds of solitaire / Trick-taking card games with clever opponents / Deal a quick hand of cards
84 | game arcade | Dash Runner Pinball Invaders Hopper | Dodge, jump and chase a high score / A retro shooter with pixel art / One-button arcade action
78 | game strategy | Empires Towers Colony Siege | Turn-based conquest on a hex map / Defend your towers against each wave / Grow a village into a city
42 | game adventure | Quest Dungeon Saga Rogue | Explore a dungeon that's new each time / An interactive story with many endings
96 | audio player | Player Tunes Shuffle Vinyl | Play the music on your phone, gaplessly / A music player that browses by folder / Stream music from your own server
54 | audio radio | Radio Tuner Airwaves Dial | Listen to radio stations around the world / Wake up to internet radio
62 | audio instrument | Synth Metronome Chords Looper | A pocket synthesizer and sequencer / Tune a guitar and learn its chords / A steady metronome for practice
58 | audio podcast | Podcasts Cast Episodes Earshot | Subscribe to podcasts and queue episodes / A podcast player that trims silence
24 | news podcast | Briefing Bulletin Digest | The morning news as short podcast episodes / Follow feeds and podcasts in one inbox
12 | podcast | Studio Shownotes Chapters | Plan and publish your own podcast / Add chapters and notes to podcast episodes
82 | news rss | Feeds Reader Headlines Gazette | Read RSS feeds without an algorithm / Save articles to read later / Headlines from sources that you choose
76 | books | Books Pages Library Folio | Read EPUB and PDF books in comfort / Keep track of the books you've read / A reader for comics and manga
96 | messaging chat | Chat Talk Whisper Messenger Relay | Group chat with voice messages / Send messages over Matrix and XMPP / Text nearby friends without a network
58 | messaging email | Mail Inbox Post Envelope | All your email in one tidy inbox / A fast email client with filters
68 | messaging social | Toot Commons Flock Plaza | Follow friends across the fediverse / Browse forums without the noise
108 | productivity notes | Notes Jotter Memo Notebook Scribble | Plain text notes in Markdown / Link your notes into a personal wiki / Sketch and write notes by hand
96 | productivity tasks | Tasks Todo Checklist Kanban | A to-do list with reminders / Plan projects on a board of cards / Shared lists for shopping and chores
56 | productivity calendar | Calendar Agenda Planner Week | See your week at a glance / A calendar that speaks CalDAV
74 | tool files | Files Explorer Archive Transfer | Browse, zip and share your files / Find what's filling your storage / Send files to a computer over Wi-Fi
70 | tool keyboard | Keys Keyboard Swipe Typist | A keyboard that learns on the device / Type in ninety languages
72 | tool launcher | Launcher Home Drawer Start | A calm home screen with only text / Launch any app in two taps
68 | tool calculator | Calc Abacus Units Sums | A scientific calculator with history / Convert units and measures as you type
68 | tool security | Vault Keyring Passwords Safe | Keep every password in one locked vault / Generate a strong password for each site
10 | security | Authenticator Token | One-time codes to back up your password / Check whether a password has leaked
40 | security network | Tunnel Firewall Shield Guard | A VPN that connects in one tap / Block trackers with a local firewall / See which apps talk to the network
84 | travel maps | Maps Compass Atlas Wayfinder | Turn-by-turn directions from open maps / Topographic maps for hiking / Improve the map as you walk
62 | travel transit | Transit Departures Metro Timetable | Live departures for bus and train / Plan a trip by public transport
30 | travel maps fitness | Ride Cycle Pedal | Plan cycling routes and record each ride / Find quiet roads for cycling to work
88 | health fitness | Reps Stride Workout Pace | Log each workout and see your progress / Track a run with splits and pace / Count steps without draining the battery
64 | health sleep | Sleep Breathe Calm Drift | Fall asleep to rain and white noise / Guided breathing and meditation
40 | health medicine | Pills Dose Symptoms | Reminders to take your medicine / Keep a diary of symptoms for your doctor
86 | photo | Camera Gallery Lens Darkroom | A camera with manual controls / Sort your photos into albums / Crop, retouch and strip metadata from photos
72 | video | Video Cinema Clips Reel | Play any video, with subtitles / Trim and join video clips / Cast films to the television
74 | learning language | Flashcards Phrases Verbs Kanji | Learn a language with spaced flashcards / A dictionary with example sentences
66 | learning science | Stars Elements Algebra Fieldguide | Point at the sky to name the stars / Practice math a step at a time / Identify birds and plants
98 | finance | Budget Ledger Coins Receipts | See where your money goes each month / Split bills fairly with friends / Double-entry accounts for a household
62 | weather | Weather Forecast Drizzle Barometer | An hourly forecast with rain radar / Tides, wind and weather warnings
58 | cooking | Recipes Pantry Kitchen Supper | Collect recipes and plan meals / Cook with what's already in the pantry
56 | smart-home | Lights Switchboard Thermostat Hearth | Control lights and sensors at home / Automate your home without a cloud
