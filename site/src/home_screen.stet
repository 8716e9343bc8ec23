// The first screen, which sends each person on to their own.
import icons { Icon }
import router
import ../../src/account
import ./layout { Shell }

view HomeScreen() at "/" in Shell {
  live me = await Server.account.me()

  task go_on {
    restart on @me

    if @me.role is :director {
      router.replace("/review")
    } else if @me.hotel_id is some(id) {
      router.replace("/hotel/{id}")
    }
  }

  if @me.role is :manager and @me.hotel_id is none {
    <div class="empty">
      <Icon name={icons.concierge_bell}/>
      <h1>"Welcome, {@me.name}"</h1>
      <p>"You'll see the league once your director gives you a hotel."</p>
    </div>
  }
}
