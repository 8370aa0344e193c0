// Who made a decision. A name can be any text, even someone else's address, so the account's own
// address is drawn in a way that no name can imitate.
import ../../src/months { Signature }

pub view Signer(signature: Signature) {
  <span class="signer">
    <span class="name">{signature.name}</span>
    " "
    <span class="address">{signature.address}</span>
  </span>
}
