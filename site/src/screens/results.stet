// How the street went, and where to go next.
import icons { Icon }
import ../game
import ../rules/route { Level }
import ../rules/stamps { Stamps, stamps_per_street }
import ../rules/wording { clock_time }
import ../saving

pub view Results() {
  live level = game.round.level
  live stamps = Stamps.won_in(game.round)

  <aside class="paper">
    <h2>
      if @stamps.delivered { "All delivered!" } else { "Return to sender" }
    </h2>
    <ul>
      <Stamp
        title="Signed for"
        detail="{game.round.right_count()} of {@level.doors} parcels right"
        is_won={@stamps.delivered}
      >
        <Icon name={icons.package_check}/>
      </Stamp>
      <Stamp
        title="Not a scratch"
        detail={game.round.bites.with_noun("bite", "bites")}
        is_won={@stamps.unbitten}
      >
        <Icon name={icons.bandage}/>
      </Stamp>
      <Stamp
        title="Express"
        detail="{clock_time(game.round.seconds())} of {clock_time(@level.par_seconds)} at the slots"
        is_won={@stamps.express}
      >
        <Icon name={icons.timer}/>
      </Stamp>
    </ul>
    if not @stamps.delivered {
      <p>"You win stamps only if every parcel is right. Visit a door to see what you missed."</p>
      <Onward level={@level}>"Try again with new neighbors"</Onward>
    } else if @level.next() is some(next) {
      <p>"The next street has {next.doors} doors, and trickier labels."</p>
      <Onward level={next}>"On to {next.title}"</Onward>
    } else {
      <p>
        "That's the whole route, with {saving.progress.total()} of {stamps_per_street * Level.all.size} stamps. The Postmaster has decided not to eat you."
      </p>
      <Onward level={:mildew_mews}>"Walk the route again"</Onward>
    }
  </aside>
}

view Stamp(title: Str, detail: Str, is_won: Bool, children: view()) {
  <li class.won={is_won}>
    <span class="stamp" role="img" aria-label={if is_won { "Won" } else { "Not won" }}>
      children()
    </span>
    <div><h3>{title}</h3><p class="detail">{detail}</p></div>
  </li>
}

view Onward(level: Level, children: view()) {
  <button class="primary" autofocus on.click={game.start(level)}>children()</button>
}
