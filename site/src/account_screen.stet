// A user's own account.
import ../../src/account { Me }
import ./layout { Field, Layout }
import ./sign_in { SignInForm }

view AccountScreen() at "/account" in Layout {
  live me = await Server.account.me()

  <title>"Your account"</title>
  if @me is some(member) { <Account member={member}/> } else { <SignInForm/> }
}

view Account(member: Me) {
  var is_changed = false

  <hgroup>
    <h1>"Your account"</h1>
    <p>"{member.name}, {member.role.name}"</p>
  </hgroup>
  <form
    class="card small-form"
    on.submit={
      @is_changed = false
      await Server.account.change_password(form)
      form.reset()
      @is_changed = true
    }
  >
    <Field
      label="Current password"
      name="old_password"
      type="password"
      required
      autocomplete="current-password"
    />
    <Field
      label="New password"
      name="new_password"
      type="password"
      required
      autocomplete="new-password"
    />
    <button class="primary">"Change password"</button>
    <p role="status">
      if @is_changed { "Your password has been changed." }
    </p>
  </form>
}
