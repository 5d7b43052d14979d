// A user's own account.
import editing { Draft }
import widgets/toasts
import ../../src/account
import ../../src/home
import ../../src/profiles
import ../../src/rows/person { UserName }
import ./layout { Field, Shell }

view AccountScreen() at "/account" in Shell {
  live me = await Server.home.me()
  var is_changed = false

  <title>"Name and password"</title>
  <h1>"Name and password"</h1>
  <NameForm id={@me.id} name={@me.name}/>
  <form
    class="card short-form"
    on.submit={
      @is_changed = false
      await Server.account.change_password(form)
      form.reset()
      @is_changed = true
    }
  >
    <Field
      label="Current password"
      name="old_password"
      type="password"
      required
      autocomplete="current-password"
    />
    <Field
      label="New password"
      name="new_password"
      type="password"
      required
      autocomplete="new-password"
    />
    <button class="primary">"Change password"</button>
    <p role="status">
      if @is_changed { "Your password has been changed." }
    </p>
  </form>
}

view NameForm(id: Text, name: UserName) {
  var draft = Draft.of(name)

  <form
    class="card short-form"
    edits={edit @draft}
    key={id}
    on.submit={
      await Server.profiles.rename(form)
      toasts.show("Your name has been changed.", kind: :success)
    }
  >
    <Field label="Your name" value={edit @draft} required autocomplete="nickname"/>
    <button>"Change name"</button>
  </form>
}
