// A user's own account.
import editing { Draft }
import ../../src/account
import ./layout { Field, Shell }

view AccountScreen() at "/account" in Shell {
  live name = await Server.account.my_name()

  <title>"Your account"</title>
  <h1>"Your account"</h1>
  <NameForm name={@name}/>
  <PasswordForm/>
}

view NameForm(name: Text) {
  var draft = Draft.of(name)

  <form class="card" edits={edit @draft} key={1} on.submit={await Server.account.rename(form)}>
    <Field label="Your name" value={edit @draft} required autocomplete="name"/>
    <small class="muted">
      "This and your email address are shown beside whatever you accept, reject or close."
    </small>
    <button>"Change name"</button>
  </form>
}

view PasswordForm() {
  var is_changed = false

  <form
    class="card"
    on.submit={
      @is_changed = false
      await Server.account.change_password(form)
      form.reset()
      @is_changed = true
    }
  >
    <Field
      label="Current password"
      name="old_password"
      type="password"
      required
      autocomplete="current-password"
    />
    <Field
      label="New password"
      name="new_password"
      type="password"
      required
      autocomplete="new-password"
    />
    <button class="primary">"Change password"</button>
    <p role="status">
      if @is_changed { "Your password has been changed." }
    </p>
  </form>
}
