# Casts Left in the Mold

An order book for a fossil site that sells casts of marsupial bones from rubber molds that wear out. Schools and museums order at study or display quality, and see which cast of which mold is theirs, or that they must wait for a new one. The preparator lists bones and molds, records every pour and sends what's made. Each mold's sharp early casts are saved for research. [NOTES.md](NOTES.md) has the rules, and the questions that the brief left open.

## Starting it

    ADMIN_EMAIL=you@example.com ADMIN_PASSWORD=a-long-password stet run --watch

Open http://127.0.0.1:8081, sign in, and list a bone and its first mold on the Bench. Anyone can join as a customer, with a code that's mailed to them, and `stet run` prints the mail. An admin makes someone a preparator under People. Admins can demote or disable each other.

`stet test` runs the tests, which need Node 22.15 or later, and `stet prove` checks the proofs.

## What's proved

For the code that does the casting:

- Recording a pour uses up exactly one cast of that mold, whether it's good or it fails.
- A study order never has a cast past the sharp limit, either made or still to be poured.
- No mold is booked for more casts than it has left. Its sequence includes every booking, gives no number twice, and gives no saved cast to a display order.
- Adding an order leaves every earlier order's casts on the molds that they had.

For every mutation, including any that's added later:

- An accepted cast is only moved off its mold, to another or to the waiting list, if a pour from that mold fails, or it's retired, or its numbers are lowered.
- A recorded pour is never changed or removed, and nor is an order's history.
- A customer can't change a bone or a mold, or take away another customer's cast or its place on a mold.
- An order is placed in its customer's own name, and only they or staff can change it. Its price never changes, and nor does anything else about it once it's closed.

The one function that opens a saved order for a screen is proved to open it only for its customer or for staff. The proofs take Stet's store on trust.

## What's only tested

- That an order is accepted whenever there's room, who goes first, and who is pushed off.
- That a good cast goes to whoever is first in the sequence, that none is lost or handed out twice, and that saved casts in the drawer are kept from display orders.
- That each mutation passes on what was asked for, and that no query shows one customer's details to another.
- Prices and totals, the emails, and everything on the page.

src/casting/model.tests runs random lives of a bone. The other .tests files mostly drive the real server and page as several people, with races, lost replies and restarts.

## Finding your way

- **src/casting/** is the heart of it, and has no server in it. Start at line.stet.
- **src/state.stet** has what's saved and its rules, and **src/access.stet** says who may see what. The other files in src/ export what the screens call.
- **site/src/** is the page, with the preparator's screens in bench/. **share/** has the types that both sides use.

The page uses Stet's look, data tables, dialogs, toasts and tooltips. It leaves out extra/sortable, since the rules decide the sequence and nobody may drag it, and uploads, since each bone has a built-in drawing and no photo.

## Putting it online
Stet's pages are experimental. Run `stet accept` whenever the saved types change.

For a hosting service, run `stet release --verify --target x86_64-linux-gnu` and then `stet deploy docker`, which adds a Dockerfile and out/backup. Ship everything in out/, and give it these settings. `stet doc DEPLOY BACKUPS` has the rest.
- HOST=0.0.0.0 serves other machines, and PORT is 8080 by default. HOSTS lists the names that people call it by, separated by commas, such as notes.example.com or a router's nas.lan or nas.fritz.box. The server refuses any other, apart from an address or a local name such as localhost.
- STET_BEHIND_PROXY=https says that a proxy in front of it handles TLS. With no proxy, as on a local network, set it to `none`. Passwords and cookies then travel unencrypted.
- DATA is the folder that it saves in, which has to be on a disk that lasts. After the first start, set DATA_THERE=1, so that it won't start empty if that disk is missing. Back it up with `out/backup --from FOLDER --to NEW_FOLDER`, and never with cp.
- ADMIN_EMAIL and ADMIN_PASSWORD add an admin. Use an address that's yours, since its mail can reset the password. If no admin can sign in, a new address adds another.
- SMTP is the mail relay's HOST:PORT, and SMTP_LOGIN is user:password@HOST if it needs a login. MAIL_FROM is the sender's address, and SITE_URL is where a mail's links lead.
