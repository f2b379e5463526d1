// The page: a picture, a panel with whatever there is to decide, and how the life stands.
import widgets/tooltips
import ./confirmation { ConfirmationDialog }
import ./draw/chart
import ./game
import ./pinching
import ./saving
import ./views/call { CallPanel, VerdictPanel }
import ./views/ending { EndingPanel, ShorePicture }
import ./views/estuary { EstuaryPanel }
import ./views/kitchen_picture { KitchenPicture }
import ./views/map { RiverMap }
import ./views/neck { CrossingPanel, NeckPanel }
import ./views/promise_list { PromiseList }
import ./views/shared/layout
import ./views/standing { Standing }
import ./views/visitors { VisitorsPanel }
import ./views/welcome { WelcomePanel }
import ./views/year { YearPanel }

// No life is erased without your saying yes to a warning, and there's no other way to save.
claim before saving.save(shown, next) {
  not saving.erases(shown, next) or confirmation.ask(is_destructive: true) returned true
}

claim never uses Storage.set except [saving.save]

view Page() {
  if not saving.is_loaded { return }

  <main class="light game" data-layout={layout.current.name} on.keydown={ignore_held_enter(event)}>
    <header>
      <h1>"Skip the Dull Parts"</h1>
      if game.seed is not none {
        <button class="ghost small" on.click={await game.start_over()}>"Start over"</button>
      }
    </header>
    <div
      class="stage"
      class.weary={
        game.life.spark == 0
          and game.life.stage is :living | :at_neck(_) | :called(_) | :answered(_)
      }
    >
      <Picture/>
    </div>
    <section class="panel" aria-label="What now"><Panel/></section>
    <Standing/>
    <PromiseList/>
    <ConfirmationDialog/>
    <tooltips.Tooltips/>
  </main>
}

view Picture() {
  if game.life.stage is :in_kitchen(kitchen, bend) and not pinching.cut.running {
    <KitchenPicture kitchen={kitchen} bend={bend}/>
  } else if game.life.stage is :at_sea {
    <ShorePicture/>
  } else {
    <RiverMap key={game.seed else 0} chart={chart.of(game.life, pinching.squeeze.running)}/>
  }
}

view Panel() {
  if game.seed is none {
    <WelcomePanel/>
    return
  }

  // With a key, a tab that catches up from one neck or call to another brings that into sight.
  match game.life.stage {
    :living => <YearPanel/>
    :at_neck(bend) => <NeckPanel key={bend} bend={bend}/>
    :in_kitchen(_, bend) if pinching.cut.running => <CrossingPanel bend={bend}/>
    :in_kitchen(kitchen, bend) => <VisitorsPanel kitchen={kitchen} bend={bend}/>
    :called(promise) => <CallPanel key={promise} promise={promise}/>
    :answered(call) => <VerdictPanel key={call.promise} call={call}/>
    :near_sea => <EstuaryPanel/>
    :at_sea => <EndingPanel/>
  }
}

// The focus goes to the next choice each time, so holding Enter down would spend a life in seconds.
fn ignore_held_enter(key: KeyEvent) {
  if key.key == "Enter" and key.repeat { key.prevent_default() }
}
